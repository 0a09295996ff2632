// The picture of the floor, with everything that's on it.
import ../input
import ../rules/arrows { all_spaces }
import ../rules/floor
import ../rules/lighting
import ../rules/vector { Vector }
import ../session
import ./boxes { ArrowLine, Crate }
import ./drawing { translate }
import ./flourishes { InTheAir, OnTheGround }
import ./notice { Notice }
import ./scenery { Ground, Roots }
import ./truck { Truck }

// The roots stick out of the walls by this much.
const margin = 46.0
const width = floor.width + 2.0 * margin
const height = floor.height + 2.0 * margin

// The event gives pixels on the screen, and the picture may be drawn at any size.
fn place_of(event: PointerEvent) -> Vector {
  Vector { x: event.x, y: event.y } * (width / event.width) - Vector { x: margin, y: margin }
}

pub view Stage() {
  live is_playing = session.phase == :playing

  <div class="stage" class.crashed={session.game.ending is some(:crashed(_, _))}>
    <svg
      viewBox="{-margin} {-margin} {width} {height}"
      role="img"
      aria-label="The memory floor"
      on.pointerdown={if @is_playing and event.button == 0 { input.aim_at(place_of(event)) }}
      on.pointermove={if input.target is not none { input.aim_at(place_of(event)) }}
      on.pointerup={input.aim_at(none)}
      on.pointercancel={input.aim_at(none)}
    >
      <Ground/>
      <OnTheGround/>
      <Contents/>
      if @is_playing and input.target is some(target) {
        <circle class="target" r="14" transform={translate(target)}/>
      }
      <Truck sweeper={session.game.sweeper} is_running={session.phase is :title | :playing}/>
      <Roots/>
      <InTheAir/>
    </svg>
    <Notice/>
  </div>
}

view Contents() {
  live memory = session.game.memory

  // Keeping the boxes in the floor's order means that none is moved in the page when another goes.
  for space in all_spaces {
    name = @memory.boxes.get(space) else continue
    <Crate
      space={space}
      name={name}
      light={lighting.of_box(session.game, space, session.is_revealed)}
    />
  }

  <g class="arrows">
    for arrow in @memory.arrows {
      <ArrowLine arrow={arrow} light={lighting.of_arrow(session.game, arrow, session.is_revealed)}/>
    }
  </g>
}
