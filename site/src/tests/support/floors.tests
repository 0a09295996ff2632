// The floors that the page's tests begin on.
import ../../rules/arrows { Arrow, Field, Pointer, Space }
import ../../rules/floor { space_at }
import ../../rules/game { Event }
import ../../rules/memory { Statement }
import ../../setup { Setup, Start }

// Begins every run of a test from this start.
pub data Staged { from: Start }

pub Staged is Setup {
  fn start(self) -> Start { @from }
}

// Each run begins a level later than the last.
pub data Climbing { level: Int = 0 }

pub Climbing is Setup {
  fn start(edit self) -> Start {
    @level += 1
    Start { level: @level }
  }
}

const user = space_at(0, 1)
const cart = space_at(1, 0)
const tea = space_at(2, 1)
const page = space_at(4, 0)
const font = space_at(5, 1)
const mug = space_at(0, 2)
const jam = space_at(1, 2)
const ahead = space_at(1, 3)
const cat = space_at(3, 0)
const dog = space_at(3, 1)

fn field(space: Space, name: Field) -> Pointer { Pointer { holder: :box(space), field: name } }

// The opening floor, with what the first level never has: `ref` arrows, and opposite ones.
pub const tangle = Staged {
  from: Start {
    changes: [
      // This chain goes through both fields, to a box that's just ahead of the sweeper.
      :allocate(Pointer { holder: :root(:stack), field: :ref }, mug, "mug"),
      :allocate(field(mug, :next), jam, "jam"),
      :allocate(field(jam, :ref), ahead, "key"),
      // Each of these runs back along another arrow.
      :link(field(jam, :next), mug),
      :link(field(cart, :ref), user),
      // These two are left pointing at each other, and at a live box.
      :allocate(field(page, :ref), cat, "cat"),
      :allocate(field(cat, :ref), dog, "dog"),
      :link(field(dog, :next), cat),
      :link(field(dog, :ref), tea),
      :unlink(field(page, :ref)),
    ],
  },
}

// The chain to tea goes on for eight more boxes, and ends just ahead of the sweeper.
pub const long_chain = Staged {
  from: Start {
    changes: List.filled_by(winding.size - 1, i => {
      :allocate(field(winding[i], :next), winding[i + 1], "box{i}")
    }),
  },
}

const winding: List<Space> = [tea, 2, 3, 11, 19, 18, 17, 16, ahead]

// The long chain, and enough garbage to put memory in the red from the start.
pub const crowded = Staged {
  from: Start {
    changes: long_chain.from.changes
      + littered.map(space => Statement.allocate(field(page, :ref), space, "old{space}"))
      + [:unlink(field(page, :ref))],
  },
}

const littered: List<Space> = [0, 5, 6, 7, 9, 12, 15, 21, 22]

fn on_level_five(changes: List<Statement>) -> Staged {
  Staged { from: Start { level: 5, changes } }
}

const stack = Pointer { holder: :root(:stack), field: :next }

// stack.next = weak user, which strands user, cart and tea.
pub const weak_root = on_level_five([:weak_link(stack, user)])

// user.ref = weak tea, which is a shorter way to tea than its chain.
pub const weak_shortcut = on_level_five([:weak_link(field(user, :ref), tea)])

// mug is just ahead of the sweeper, in a loop with user that has a weak arrow in it.
pub const weak_loop = on_level_five([
  :allocate(field(user, :ref), ahead, "mug"),
  :weak_link(field(ahead, :next), user),
  :unlink(stack),
])

// mug is just ahead of the sweeper, in a ring with jam, and two live boxes point at it weakly.
pub const decoy_in_ring = on_level_five([
  :allocate(field(user, :ref), ahead, "mug"),
  :allocate(field(ahead, :next), jam, "jam"),
  :link(field(jam, :next), ahead),
  :weak_link(field(tea, :next), ahead),
  :weak_link(field(user, :ref), ahead),
])

// Weak arrows from a root, a live box and garbage, and one that runs back along an ordinary one.
pub const weak_tangle = on_level_five([
  :weak_link(Pointer { holder: :root(:threads), field: :ref }, space_at(6, 1)),
  :weak_link(field(user, :ref), tea),
  :weak_link(field(cart, :ref), user),
  :weak_link(field(font, :next), space_at(6, 1)),
  :weak_link(field(page, :next), font),
])

// The run's first statement is the tenth of level 5.
fn before_hit(changes: List<Statement>) -> Staged {
  Staged { from: Start { level: 5, changes, statements_counted: 9 } }
}

// user.ref = weak tea, and then log.next = weak font.
pub const hit_due =
  before_hit([:weak_link(field(user, :ref), tea), :weak_link(field(space_at(6, 1), :next), font)])

// threads.next = strong sock is due, and no line is longer.
pub const longest_hit_due = before_hit([
  :allocate(Pointer { holder: :root(:threads), field: :next }, space_at(7, 3), "sock"),
  :link(field(font, :next), space_at(7, 3)),
  :weak_link(Pointer { holder: :root(:threads), field: :next }, space_at(7, 3)),
])

// The same hit is due, and will have this number in the listing.
pub fn longest_hit_at(line_number: Int) -> Staged {
  events = List.filled(line_number - 1, Event.cleared("threads.next = null"))
  Staged { from: Start { ..longest_hit_due.from, events } }
}

// user.ref = weak tea, user.ref = strong tea, and then user.next = null.
pub const cut_after_hit = on_level_five([
  :weak_link(field(user, :ref), tea),
  :strong_link(field(user, :ref), tea),
  :unlink(field(user, :next)),
])

const between = space_at(1, 1)

// The last of these statements has just cut the arrow from user to tea, which passes over 0x09.
fn after_cut(changes: List<Statement>, code: Str) -> Staged {
  cut = Arrow { from: field(user, :ref), to: tea }
  events: List<Event> = [:ran(changes[changes.size - 1], code, cut)]
  Staged { from: Start { level: 5, changes, events } }
}

const over_dog: List<Statement> = [
  :allocate(field(cart, :ref), between, "dog"),
  :link(field(user, :ref), tea),
]

pub const cleared_over_dog = after_cut(over_dog + [:unlink(field(user, :ref))], "user.ref = null")

pub const weakened_over_dog =
  after_cut(over_dog + [:weak_link(field(user, :ref), tea)], "user.ref = weak tea")

pub const replaced_by_dog = after_cut(
  [:link(field(user, :ref), tea), :allocate(field(user, :ref), between, "dog")],
  "user.ref = new dog",
)

// user.ref = weak tea, and at once user.ref = strong tea.
pub const hit_after_cut = Staged {
  from: Start {
    ..weakened_over_dog.from,
    changes: weakened_over_dog.from.changes + [hit],
    events: weakened_over_dog.from.events + [:ran(hit, "user.ref = strong tea", none)],
  },
}

const hit = Statement.strong_link(field(user, :ref), tea)
