// The sweeper, seen from above.
import ../rules/floor
import ../rules/sweeper { Sweeper }
import ./drawing { place }

pub view Truck(sweeper: Sweeper, is_running: Bool) {
  <Headlights sweeper={sweeper}/>
  <g
    class="sweeper"
    class.running={is_running}
    transform={place(sweeper.position, sweeper.heading)}
  >
    <rect class="shadow" x="-40" y="-29" width="68" height="58" rx="14"/>
    <g transform="translate(18 -19)"><Broom/></g>
    <g transform="translate(18 19) scale(1 -1)"><Broom/></g>
    <rect class="tire" x="-31" y="-29" width="18" height="58" rx="4"/>
    <rect class="hopper" x="-38" y="-24" width="40" height="48" rx="7"/>
    <path class="chevrons" d="M -30 -13 l 8 13 l -8 13 M -19 -13 l 8 13 l -8 13"/>
    <path class="cab" d="M -2 -19 h 19 q 11 0 11 11 v 16 q 0 11 -11 11 h -19 z"/>
    <path class="glass" d="M 14 -15 h 3 q 8 0 8 8 v 14 q 0 8 -8 8 h -3 z"/>
    <circle class="glow" cx="6" r="13"/>
    <circle class="beacon" cx="6" r="4.5"/>
  </g>
}

view Headlights(sweeper: Sweeper) {
  <defs>
    <linearGradient id="beam">
      <stop offset="0" stop-color="#fff3c4" stop-opacity="0.22"/>
      <stop offset="1" stop-color="#fff3c4" stop-opacity="0"/>
    </linearGradient>
    <clipPath id="walls"><rect width={floor.width} height={floor.height} rx="24"/></clipPath>
  </defs>
  <g clip-path="url(#walls)">
    <path
      fill="url(#beam)"
      transform={place(sweeper.position, sweeper.heading)}
      d="M 24 -14 L 190 -70 V 70 L 24 14 Z"
    />
  </g>
}

view Broom() {
  <g class="broom">
    <circle class="disc" r="15"/>
    <circle class="bristles" r="12"/>
  </g>
}
