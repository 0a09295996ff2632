// A program that stays too long with its memory nearly full is killed.

// With this many spaces in use, memory is in the red. The line is short of the whole floor, since a
// parked sweeper can keep boxes out of the four spaces around it.
pub const red_line = 28

const patience = 8.0

// Patience comes back more slowly than it goes, so hovering at the line only puts off the end.
const recovery_rate = 0.4

pub type Pressure { pub readonly seconds_left: F64 = patience }

pub fn Pressure.new() -> Pressure { Pressure {} }

pub fn is_in_the_red(used: Int) -> Bool { used >= red_line }

// Returns true if the program has run out of memory.
pub fn Pressure.build(edit self, used: Int, seconds: F64) -> Bool {
  claim result == (used >= 28 and old @seconds_left - seconds <= 0.0)
  claim has_counted(old self, self, used, seconds)

  // However long the player has stayed out of the red, there are never over eight seconds in hand.
  claim if seconds >= 0.0 and old @seconds_left <= 8.0 { not @seconds_left > 8.0 }

  if not is_in_the_red(used) {
    @seconds_left = min(@seconds_left + seconds * recovery_rate, patience)
    return false
  }

  @seconds_left = max(@seconds_left - seconds, 0.0)
  @seconds_left == 0.0
}

// Time in the red comes off the clock in full, and time out of it wins some back. The claims spell
// out README.md's numbers, so that a slip in a constant above can't change them too.
pub spec fn has_counted(before: Pressure, after: Pressure, used: Int, seconds: F64) -> Bool {
  identical(
    after.seconds_left,
    if used >= 28 {
      max(before.seconds_left - seconds, 0.0)
    } else {
      min(before.seconds_left + seconds * 0.4, 8.0)
    },
  )
}

test "eight seconds in the red are fatal, and time out of it wins some back" {
  var pressure = Pressure()
  expect not pressure.build(27, 60.0) and pressure.seconds_left == 8.0
  expect not pressure.build(28, 7.0) and pressure.seconds_left == 1.0
  expect not pressure.build(27, 5.0) and pressure.seconds_left == 3.0
  expect pressure.build(32, 3.0)
}
