// The picture of the floor, with everything that's on it.
import ../input
import ../rules/arrows { all_spaces }
import ../rules/floor
import ../rules/lighting
import ../rules/vector { Vector }
import ../screen
import ../session
import ./boxes { ArrowLine, ChainOnTop, Crate }
import ./drawing { point, translate }
import ./flourishes { Crosses, InTheAir, OnTheGround }
import ./notice { Notice }
import ./scenery { Ground, Roots }
import ./truck { Truck }

// The roots stick out of the walls by this much.
const margin = Vector { x: 46.0, y: 46.0 }

live size = screen.oriented(Vector { x: floor.width, y: floor.height } + margin * 2.0)

// The event gives pixels on the screen, and the picture may be drawn at any size.
fn place_of(event: PointerEvent) -> Vector {
  screen.oriented(Vector { x: event.x, y: event.y } * (@size.x / event.width) - margin)
}

pub view Stage() {
  live has_crashed = session.game.ending is some(:crashed(_, _))

  <div
    class="stage"
    class.tall={screen.is_tall}
    class.crashed={@has_crashed}
    class.stopped={session.is_stopped}
  >
    <svg
      viewBox="{point(margin * -1.0)} {point(@size)}"
      style.--aspect={@size.x / @size.y}
      role="img"
      aria-label="The memory floor"
      on.pointerdown={
        if session.is_at_the_wheel and event.button == 0 {
          input.press_pointer(event.id, place_of(event))
        }
      }
      on.pointermove={input.move_pointer(event.id, place_of(event))}
    >
      <g class="floor">
        <Ground/>
        <OnTheGround/>
        if session.phase == :counting { <Count/> }
        // After a crash, the sweeper goes under the boxes and the arrows.
        if @has_crashed {
          <Truck sweeper={session.game.sweeper} is_running={false}/>
        }
        <Contents/>
        <Crosses/>
        if session.is_at_the_wheel and input.pointer is some(pointer) {
          <circle class="target" r="14" transform={translate(pointer.place)}/>
        }
        if not @has_crashed {
          <Truck sweeper={session.game.sweeper} is_running={session.phase is :title | :playing}/>
        }
        <Roots/>
        <InTheAir/>
        if session.game.ending is some(:crashed(_, chain)) {
          <ChainOnTop chain={chain} memory={session.game.memory}/>
        }
      </g>
    </svg>
    <Notice/>
  </div>
}

// The count is painted on the ground, where it hides neither the sweeper nor a box.
view Count() {
  <g transform={translate(Vector { x: floor.width, y: floor.height } / 2.0)}>
    <text class="count upright">{session.count}</text>
  </g>
}

view Contents() {
  live memory = session.game.memory

  // Keeping the boxes in the floor's order means that none is moved in the page when another goes.
  for space in all_spaces {
    name = @memory.boxes.get(space) else continue
    <Crate
      space={space}
      name={name}
      light={lighting.of_box(session.game, space, session.is_revealed)}
    />
  }

  // The weak arrows go underneath, where their large heads can't hide a part of a chain.
  <g class="arrows">
    for is_weak in [true, false] {
      arrows = @memory.arrows.filter(arrow => arrow.is_weak == is_weak)
      for arrow in arrows key (arrow.from, arrow.to) {
        <ArrowLine
          arrow={arrow}
          light={lighting.of_arrow(session.game, arrow, session.is_revealed)}
        />
      }
    }
  </g>
}
