.notice {
  position: absolute;
  bottom: 0.4rem;
  padding: 0.4rem 1.1rem;
  border-radius: 2rem;
  background: #222a40;
  color: #fff;
  font: 1rem var(--mono);
  white-space: nowrap;
  pointer-events: none;
}

.marking b { color: var(--live); }
.alarm { background: #c22743; }
.promotion { background: var(--amber); color: #221700; }
