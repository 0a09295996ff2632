// Draws the effects: the ones on the ground go under the boxes, the crosses go over the arrows,
// and the rest go over everything.
import math { tau }
import ../effects
import ../rules/arrows { Arrow, Space }
import ../rules/floor
import ../rules/score { Award }
import ../rules/sweeper { Sweeper }
import ../rules/vector { Vector }
import ./drawing { point, translate }

const scraps = 9

pub view OnTheGround() {
  <WetTrail/>
  for effect in effects.effects {
    match effect.picture {
      :skid(from, to) => <path
        class="skid"
        d="{tire_track(from, to, -25.0)} {tire_track(from, to, 25.0)}"
      />
      :trace(arrow) => <Trace arrow={arrow}/>
      else => {}
    }
  }
}

pub view Crosses() {
  for effect in effects.effects {
    if effect.picture is :cross(arrow) {
      <path
        class="cross"
        transform={translate(floor.place_for_cross(arrow.from.holder, arrow.to))}
        d="M -9 -9 L 9 9 M 9 -9 L -9 9"
      />
    }
  }
}

pub view InTheAir() {
  for effect in effects.effects {
    if effect.picture is :swept(space, toward, award) {
      <Burst space={space} toward={toward} award={award}/>
    }
  }
}

// Faint lines of three lengths overlap, so the trail seems to dry from its far end.
view WetTrail() {
  live points = effects.trail.map(sweeper => point(sweeper.position))

  for third in 0..3 {
    <polyline class="wet" points={@points[@points.size * third / 3..].join(" ")}/>
  }
}

fn tire_track(from: Sweeper, to: Sweeper, side: F64) -> Text {
  "M {point(rear_tire(from, side))} L {point(rear_tire(to, side))}"
}

fn rear_tire(sweeper: Sweeper, side: F64) -> Vector {
  ahead = Vector.along(sweeper.heading)
  sweeper.position - ahead * 22.0 + ahead.turned_right() * side
}

// This shows where an arrow was, which is where to look for new garbage.
view Trace(arrow: Arrow) {
  <path
    class="trace"
    d="M {point(floor.position(arrow.from.holder))} L {point(floor.center(arrow.to))}"
  />
}

view Burst(space: Space, toward: Vector, award: Award) {
  live pull = toward - floor.center(space)

  <g transform={translate(floor.center(space))}>
    <rect
      class="crushed"
      x="-27"
      y="-27"
      width="54"
      height="54"
      rx="6"
      style.--x="{@pull.x}px"
      style.--y="{@pull.y}px"
    />
    for i in 0..scraps {
      flight = Vector.along(tau * F64(i) / F64(scraps) + F64(space)) * F64(55 + i % 3 * 22)
      <rect
        class="scrap"
        x="-5"
        y="-3"
        width="10"
        height="6"
        style.--x="{flight.x}px"
        style.--y="{flight.y}px"
      />
    }
    <g class="upright">
      <g class="award">
        <text class="points" y="-40">"+{award.points}"</text>
        if award.style.breaks_ring { <text class="bonus" y="-68">"RING!"</text> }
        if award.style.is_decoy {
          <text class="bonus" y={if award.style.breaks_ring { -92 } else { -68 }}>
            "DECOY!"
          </text>
        }
        if award.style.is_drifting { <text class="bonus" y="-14">"DRIFT!"</text> }
      </g>
    </g>
  </g>
}
