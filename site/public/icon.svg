<svg xmlns="http://www.w3.org/2000/svg" viewBox="0 0 32 32">
  <rect width="32" height="32" rx="7" fill="#131827"/>
  <circle cx="9" cy="10" r="6.5" fill="#6cb6ff"/>
  <circle cx="23" cy="10" r="6.5" fill="#6cb6ff"/>
  <rect x="9" y="6" width="14" height="13" rx="4" fill="#ffc53d"/>
  <rect x="7" y="16" width="18" height="13" rx="3" fill="#f2f5fb"/>
</svg>
