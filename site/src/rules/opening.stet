// Every run begins on the same floor, which has one example of each thing to look out for.
import ./arrows { Field, Pointer, Root, Space }
import ./floor { space_at }
import ./memory { Memory, Statement }
import ./vector { Vector }

// A player's run begins with the defaults. `changes` are made to the opening floor first, and
// `statements_counted` brings the first cache hit that much nearer.
pub data Start { level: Int = 1, changes: List<Statement> = [], statements_counted: Int = 0 }

// The sweeper starts in line with the garbage, so driving straight ahead is a good first move.
pub const parking_place = Vector { x: 110.0, y: 520.0 }

const user = space_at(0, 1)
const cart = space_at(1, 0)
const tea = space_at(2, 1)
const page = space_at(4, 0)
const font = space_at(5, 1)
const job = space_at(7, 2)
const log = space_at(6, 1)
const temp = space_at(2, 3)
const ping = space_at(4, 3)
const pong = space_at(5, 3)
const echo = space_at(4, 2)

const statements: List<Statement> = [
  :allocate(root(:stack), user, "user"),
  :allocate(field(user), cart, "cart"),
  :allocate(field(cart), tea, "tea"),
  :allocate(root(:globals), page, "page"),
  :allocate(field(page), font, "font"),
  :allocate(root(:threads), job, "job"),
  :allocate(field(job), log, "log"),
  // This box is left pointing at a live one.
  :allocate(field(user, :ref), temp, "temp"),
  :link(field(temp), tea),
  :unlink(field(user, :ref)),
  // These three are left pointing at each other.
  :allocate(field(font), echo, "echo"),
  :allocate(field(echo), ping, "ping"),
  :allocate(field(ping), pong, "pong"),
  :link(field(pong), echo),
  :unlink(field(font)),
]

fn root(name: Root) -> Pointer { Pointer { holder: :root(name), field: :next } }

fn field(space: Space, name: Field = :next) -> Pointer {
  Pointer { holder: :box(space), field: name }
}

pub fn first_memory(changes: [Statement] = []) -> Memory {
  var first = Memory()
  for statement in statements + changes {
    if not first.run(statement) { panic("the opening has a statement that isn't allowed") }
  }

  first
}

test "the opening has four boxes to sweep" {
  expect first_memory().garbage() == [temp, echo, ping, pong]
}
