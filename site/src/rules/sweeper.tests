import ./arrows { all_spaces }

const middle = Vector { x: 400.0, y: 300.0 }
const right = Controls { steering: Vector { x: 1.0 } }
const down = Controls { steering: Vector { y: 1.0 } }

fn after(start: Sweeper, controls: Controls, seconds: F64, frame_rate: F64 = 60.0) -> Sweeper {
  var sweeper = start
  for _ in 0..(seconds * frame_rate).round().to_int_clamped() {
    sweeper.drive(controls, 1.0 / frame_rate)
  }

  sweeper
}

fn at_speed() -> Sweeper { Sweeper { position: middle, velocity: Vector { x: 300.0 } } }

test "it rolls on for more than a space, unless it brakes" {
  expect 540.0 < after(at_speed(), Controls {}, 3.0).position.x < 555.0
  expect after(at_speed(), Controls { is_braking: true }, 3.0).position.x < 445.0
}

test "a sharp turn at speed is a drift, and one from rest isn't" {
  turning = after(at_speed(), down, 0.3)
  expect turning.is_drifting() and turning.position.x > 450.0
  expect not after(Sweeper { position: middle }, down, 0.3).is_drifting()
}

test "it turns the short way round" {
  expect after(Sweeper { position: middle, heading: 6.0 }, right, 1.0).heading.is_near(tau, 0.001)
}

test "it covers about the same ground on a slow screen and a fast one" {
  slow = after(Sweeper { position: middle }, right, 2.0, frame_rate: 30.0)
  fast = after(Sweeper { position: middle }, right, 2.0, frame_rate: 240.0)
  expect slow.position.distance_to(fast.position) < 10.0
}

test "it comes to rest where it's sent" {
  target = Vector { x: 200.0, y: 500.0 }
  var sweeper = at_speed()
  for _ in 0..300 {
    sweeper.drive(Controls { steering: sweeper.steering_to(target) }, 1.0 / 60.0)
  }

  expect sweeper.position.distance_to(target) < 15.0
}

test "no driving takes it through a wall" (pushes: List<(i8, i8, Bool)>) {
  var sweeper = at_speed()
  for (x, y, is_braking) in pushes {
    sweeper = after(
      sweeper,
      Controls { steering: Vector { x: F64(x), y: F64(y) }, is_braking },
      1.0,
      frame_rate: 20.0,
    )
    expect reach < sweeper.position.x < floor.width - reach
    expect reach < sweeper.position.y < floor.height - reach
  }
}

test "a box may land behind a moving sweeper, but not beside it or in its way" {
  sweeper = Sweeper { position: floor.center(floor.space_at(2, 1)), velocity: Vector { x: 300.0 } }
  expect all_spaces.filter(space => not sweeper.is_clear_of(space)) == [10, 11, 12, 13]
}
