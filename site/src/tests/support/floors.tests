// The floors that the page's tests begin on. staging.tests says how their lines are written.
import ../../rules/game { Event }
import ../../rules/opening { Start }
import ../../rules/staging { changes_for, parsed, staged }
import ../../setup { FromTheTop, Setup }

// Begins every run of a test on this level, with these lines already run.
pub data Staged {
  level: Int = 1,
  lines: List<Text> = [],
  // These come next, and the page shows them as if they had just happened.
  just_run: List<Text> = [],
  // Whether the run's first statement is a tenth one. If not, the count is a new run's.
  is_hit_due: Bool = false,
}

pub Staged is Setup {
  fn start(self) -> Start {
    usual = with Setup = FromTheTop {} { Setup.start() }
    Start {
      level: @level,
      changes: changes_for(@lines + @just_run),
      statements_counted: if @is_hit_due { 9 } else { usual.statements_counted },
    }
  }

  fn events(self) -> List<Event> {
    var memory = staged(@lines), events = List<Event>()
    for line in @just_run {
      statement = parsed(memory, line)
      events.push(:ran(statement, memory.arrow_cut_by(statement)))
      _ = memory.run(statement)
    }

    events
  }
}

// Each run begins a level later than the last.
pub data Climbing { level: Int = 0 }

pub Climbing is Setup {
  fn start(edit self) -> Start {
    @level += 1
    Start { level: @level }
  }

  fn events(self) -> List<Event> { [] }
}

// The opening floor, with what the first level never has: `ref` arrows, and opposite ones.
pub const tangle = Staged {
  lines: [
    // This chain goes through both fields, to a box that's just ahead of the sweeper.
    "stack.ref = new mug at 0x10",
    "mug.next = new jam at 0x11",
    "jam.ref = new key at 0x19",
    // Each of these runs back along another arrow.
    "jam.next = mug",
    "cart.ref = user",
    // These two are left pointing at each other, and at a live box.
    "page.ref = new cat at 0x03",
    "cat.ref = new dog at 0x0b",
    "dog.next = cat",
    "dog.ref = tea",
    "page.ref = null",
  ],
}

// The chain to tea goes on for eight more boxes, and ends just ahead of the sweeper.
pub const long_chain = Staged {
  lines: [
    "tea.next = new box0 at 0x02",
    "box0.next = new box1 at 0x03",
    "box1.next = new box2 at 0x0b",
    "box2.next = new box3 at 0x13",
    "box3.next = new box4 at 0x12",
    "box4.next = new box5 at 0x11",
    "box5.next = new box6 at 0x10",
    "box6.next = new box7 at 0x19",
  ],
}

// The long chain, and enough garbage to put memory in the red from the start.
pub const crowded = Staged {
  lines: long_chain.lines
    + littered.map(space => "page.ref = new old{space} at 0x{space.hex(2)}")
    + ["page.ref = null"],
}

const littered = [0x00, 0x05, 0x06, 0x07, 0x09, 0x0c, 0x0f, 0x15, 0x16]

// The eight boxes that level 1 asks for are all garbage, and fill the sweeper's row.
pub const garbage_row = Staged {
  lines: ["0x18", "0x19", "0x1b", "0x1e", "0x1f"].map(space => "page.ref = new old at {space}")
    + ["page.ref = null"],
}

// This strands user, cart and tea.
pub const weak_root = Staged { level: 5, lines: ["stack.next = weak user"] }

// This is a shorter way to tea than its chain.
pub const weak_shortcut = Staged { level: 5, lines: ["user.ref = weak tea"] }

// mug is just ahead of the sweeper, in a loop with user that has a weak arrow in it.
pub const weak_loop = Staged {
  level: 5,
  lines: ["user.ref = new mug at 0x19", "mug.next = weak user", "stack.next = null"],
}

// mug is just ahead of the sweeper, in a ring with jam, and two live boxes point at it weakly.
pub const decoy_in_ring = Staged {
  level: 5,
  lines: [
    "user.ref = new mug at 0x19",
    "mug.next = new jam at 0x11",
    "jam.next = mug",
    "tea.next = weak mug",
    "user.ref = weak mug",
  ],
}

// Weak arrows from a root, a live box and garbage, and one that runs back along an ordinary one.
pub const weak_tangle = Staged {
  level: 5,
  lines: [
    "threads.ref = weak log",
    "user.ref = weak tea",
    "cart.ref = weak user",
    "font.next = weak log",
    "page.next = weak font",
  ],
}

pub const hit_due = Staged {
  level: 5,
  lines: ["user.ref = weak tea", "log.next = weak font"],
  is_hit_due: true,
}

// threads.next = strong sock is due, and no line is longer.
pub const longest_hit_due = Staged {
  level: 5,
  lines: ["threads.next = new sock at 0x1f", "font.next = sock", "threads.next = weak sock"],
  is_hit_due: true,
}

// The same hit is due, and will have this number in the listing.
pub fn longest_hit_at(line_number: Int) -> Staged {
  Staged { ..longest_hit_due, just_run: List.filled(line_number - 1, "threads.ref = null") }
}

pub const cut_after_hit = Staged {
  level: 5,
  lines: ["user.ref = weak tea", "user.ref = strong tea", "user.next = null"],
}

// Each of these has just cut the arrow from user to tea, which passes over 0x09.
pub const cleared_over_dog = Staged { ..over_dog, just_run: ["user.ref = null"] }
pub const weakened_over_dog = Staged { ..over_dog, just_run: ["user.ref = weak tea"] }

pub const hit_after_cut = Staged {
  ..over_dog,
  just_run: ["user.ref = weak tea", "user.ref = strong tea"],
}

pub const replaced_by_dog = Staged {
  level: 5,
  lines: ["user.ref = tea"],
  just_run: ["user.ref = new dog at 0x09"],
}

const over_dog = Staged { level: 5, lines: ["cart.ref = new dog at 0x09", "user.ref = tea"] }
