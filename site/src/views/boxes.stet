// The boxes, and the arrows between them.
import ../rules/arrows { Arrow, Holder, Space }
import ../rules/floor
import ../rules/lighting { Light }
import ../rules/memory { Memory }
import ../rules/vector { Vector }
import ./drawing { place, translate }
import ./scenery { root_radius }

const half = floor.box_size / 2.0

pub view Crate(space: Space, name: Str, light: Light) {
  <g
    class="box {light.class()}"
    style.--step={light.step()}
    data-name={name}
    transform={translate(floor.center(space))}
  >
    <g class="upright">
      <rect class="base" x="-24" y="-12" width="48" height="24"/>
      <rect class="aura" x="-35" y="-35" width="70" height="70" rx="13"/>
      <g class="body">
        <rect
          class="shadow"
          x={3.0 - half}
          y={6.0 - half}
          width={floor.box_size}
          height={floor.box_size}
          rx="8"
        />
        <rect
          class="side"
          x={-half}
          y={-half}
          width={floor.box_size}
          height={floor.box_size}
          rx="6"
        />
        <rect
          class="lid"
          x={-half}
          y={-half}
          width={floor.box_size}
          height={floor.box_size - 8.0}
          rx="6"
        />
        <path class="tape" d="M -6 {-half} h 12 v 11 h -12 z M -6 11 h 12 v 16 h -12 z"/>
        <text class="name" y="-3">{name}</text>
      </g>
    </g>
  </g>
}

pub view ArrowLine(arrow: Arrow, light: Light) {
  <ArrowShape
    arrow={arrow}
    class="arrow {light.class()}"
    style.--step={light.step()}
    class.weak={arrow.is_weak}
    class.from-root={arrow.from.holder is :root(_) and not arrow.is_weak}
  />
}

// A second copy of a crash's chain, to go over whatever would hide it. Its names come last, since
// one of its own arrows may pass over one of its boxes.
pub view ChainOnTop(chain: List<Arrow>, memory: Memory) {
  <g class="on-top">
    for i, arrow in chain key i {
      <ArrowShape arrow={arrow} class="chain-arrow" style.--step={i + 1}/>
    }
    for i, arrow in chain key i {
      <g class="label" style.--step={i + 1} transform={translate(floor.center(arrow.to))}>
        <g class="upright"><text y="-3">{memory.name_of(:box(arrow.to))}</text></g>
      </g>
    }
  </g>
}

// Arrows keep to the right, like traffic, so that two which run opposite ways don't overlap.
view ArrowShape(arrow: Arrow, ...g) {
  live start = floor.position(arrow.from.holder)
  live span = floor.center(arrow.to) - @start
  live tail = (edge_of(arrow.from.holder, @span) + 3.0).round()
  live tip = (@span.length() - edge_of(:box(arrow.to), @span) - 5.0).round()

  <g ... transform={place(@start, @span.angle())}>
    if arrow.is_weak {
      <DashedShape tail={@tail} tip={@tip}/>
    } else {
      <g transform="translate(0 7)">
        <path class="casing" d="M {@tail + 6.0} 0 H {@tip - 12.0}"/>
        <path class="shaft" pathLength="1" d="M {@tail} 0 H {@tip - 12.0}"/>
        <circle cx={@tail} r="5"/>
        <path class="head" d="M {@tip} 0 l -19 -10 l 4 10 l -4 10 z"/>
      </g>
    }
  </g>
}

// The head is large enough to be seen as hollow on a phone, so it needs a wider lane. The line is
// measured in whole dashes and gaps, and even the shortest has two of each.
view DashedShape(tail: F64, tip: F64) {
  live dashes = max(((tip - tail - 25.0) / 24.0).round(), 2.0)

  <g transform="translate(0 12)">
    <path class="casing" d="M {tail + 6.0} 0 H {tip - 25.0}"/>
    <path class="shaft" pathLength={2.0 * @dashes} d="M {tail - 3.0} 0 H {tip - 25.0}"/>
    <path class="head" d="M {tip} 0 l -26 -14 v 28 z"/>
  </g>
}

// How far it is from the middle of a root or a box to its edge, in this direction.
fn edge_of(holder: Holder, direction: Vector) -> F64 {
  match holder {
    :root(_) => root_radius
    :box(_) => half * direction.length() / max(direction.x.abs(), direction.y.abs())
  }
}
