// The parts of the floor that never move: its walls, its painted spaces and the roots.
import ../rules/arrows { Root, capacity }
import ../rules/floor
import ./drawing { translate }

pub const root_radius = 37.0

pub view Ground() {
  <defs>
    <radialGradient id="lamplight" r="0.75">
      <stop offset="0" stop-color="#232b42"/>
      <stop offset="1" stop-color="#141927"/>
    </radialGradient>
  </defs>
  <rect class="curb" x="-7" y="-7" width={floor.width + 14.0} height={floor.height + 14.0} rx="30"/>
  <rect
    class="curb stripes"
    x="-7"
    y="-7"
    width={floor.width + 14.0}
    height={floor.height + 14.0}
    rx="30"
  />
  <rect fill="url(#lamplight)" width={floor.width} height={floor.height} rx="24"/>
  for space in 0..capacity {
    <g class="space" transform={translate(floor.center(space))}>
      <path d="M -34 -22 v -12 h 12 M 22 -34 h 12 v 12 M 34 22 v 12 h -12 M -22 34 h -12 v -12"/>
      <text class="upright">"0x{space.hex(2)}"</text>
    </g>
  }
}

pub view Roots() {
  for root in Root.all {
    <g class="root" transform={translate(floor.position(:root(root)))}>
      <circle class="halo" r={root_radius + 6.0}/>
      <circle r={root_radius}/>
      <g class="upright">
        <text class="kind" y="-15">"ROOT"</text>
        <text class="name" y="3">{root.name}</text>
      </g>
    </g>
  }
}
