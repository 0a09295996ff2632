// Points. A box is worth more if it breaks a ring, if it's a decoy, if it's taken in a drift, and
// in a streak.

const box_points = 100
const ring_points = 200
const decoy_points = 150
const drift_points = 50
const largest_multiplier = 5

// A streak ends when this many seconds pass with nothing swept.
pub const streak_window = 2.5

pub data Style { breaks_ring: Bool = false, is_decoy: Bool = false, is_drifting: Bool = false }
pub data Award { points: Int, multiplier: Int, style: Style }

pub type Score {
  pub readonly points: Int = 0,
  pub readonly boxes: Int = 0,
  pub readonly rings: Int = 0,
  pub readonly decoys: Int = 0,
  pub readonly streak: Int = 0,
  pub readonly longest_streak: Int = 0,
  pub readonly streak_seconds_left: F64 = 0.0,
}

pub fn Score.new() -> Score { Score {} }

// What the next box's points will be multiplied by.
pub fn Score.multiplier(self) -> Int { min(@streak + 1, largest_multiplier) }

pub fn Score.add_box(edit self, style: Style) -> Award {
  multiplier = @multiplier()
  ring_bonus = if style.breaks_ring { ring_points } else { 0 }
  decoy_bonus = if style.is_decoy { decoy_points } else { 0 }
  drift_bonus = if style.is_drifting { drift_points } else { 0 }
  points = (box_points + ring_bonus + decoy_bonus + drift_bonus) * multiplier

  @points += points
  @boxes += 1
  if style.breaks_ring { @rings += 1 }
  if style.is_decoy { @decoys += 1 }
  @streak += 1
  @longest_streak = max(@longest_streak, @streak)
  @streak_seconds_left = streak_window
  Award { points, multiplier, style }
}

pub fn Score.pass_time(edit self, seconds: F64) {
  @streak_seconds_left = max(@streak_seconds_left - seconds, 0.0)
  if @streak_seconds_left == 0.0 { @streak = 0 }
}
