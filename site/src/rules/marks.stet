// A mark stops the program for a moment, and shows which boxes are live. There are few to spend.

pub const most_marks = 3
const mark_seconds = 3.0

// Every run opens with a free mark, which is a little longer.
const opening_seconds = 4.0

pub type Marks { pub readonly left: Int, seconds_left: F64 }
  claim 0 <= @left <= most_marks

pub fn Marks.new() -> Marks { Marks { left: 2, seconds_left: opening_seconds } }

pub fn Marks.is_showing(self) -> Bool { @seconds_left > 0.0 }
pub fn Marks.can_spend(self) -> Bool { @left > 0 and not @is_showing() }

pub fn Marks.spend(edit self) -> Bool {
  claim result == (old @left > 0 and not old @seconds_left > 0.0)
  claim if result {
    @left == old @left - 1 and @is_showing() and @seconds_left == 3.0
  } else {
    identical(self, old self)
  }

  if not @can_spend() { return false }
  @left -= 1
  @seconds_left = mark_seconds
  true
}

pub fn Marks.earn(edit self) {
  claim @left == min(old @left + 1, 3)

  @left = min(@left + 1, most_marks)
}

pub fn Marks.pass_time(edit self, seconds: F64) {
  claim @is_showing() == (old @seconds_left - seconds > 0.0)

  @seconds_left = max(@seconds_left - seconds, 0.0)
}
