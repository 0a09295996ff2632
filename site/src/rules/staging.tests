// Tests stage a floor by running lines of the program on the opening one. A line reads as it does
// in the listing, though a new box also says where it goes, as in "user.ref = new dog at 0x09".
import ./arrows { Arrow, Field, Holder, Pointer, Root, Space }
import ./memory { Memory, Statement }
import ./opening

pub fn staged(lines: [Str]) -> Memory { opening.first_memory(changes: changes_for(lines)) }

pub fn changes_for(lines: [Str]) -> List<Statement> {
  var memory = opening.first_memory(), changes = List<Statement>()
  for line in lines {
    changes.push(parsed(memory, line))
    if not run_line(edit memory, line) { panic("memory refuses {line}") }
  }

  changes
}

// Returns false if memory refuses it.
pub fn run_line(edit memory: Memory, line: Str) -> Bool { memory.run(parsed(memory, line)) }

pub fn parsed(memory: Memory, line: Str) -> Statement {
  words = line.words().list()
  pointer = pointer_named(memory, words[0])
  match words[1..] {
    ["=", "null"] => :unlink(pointer)
    ["=", "new", name, "at", place] => :allocate(pointer, space_named(memory, place), name)
    ["=", "weak", name] => :weak_link(pointer, space_named(memory, name))
    ["=", "strong", name] => :cache_hit(pointer, space_named(memory, name))
    ["=", name] => :link(pointer, space_named(memory, name))
    else => panic("{line} isn't a statement")
  }
}

// The arrow that a line would leave.
pub fn arrow_for(memory: Memory, line: Str) -> Arrow {
  parsed(memory, line).arrow() else panic("{line} leaves no arrow")
}

// Takes a name such as "user.ref".
pub fn pointer_named(memory: Memory, name: Str) -> Pointer {
  (owner, some(field)) = name.cut('.') else panic("{name} has no field")
  holder: Holder = if Root.from_name(owner) is some(root) {
    :root(root)
  } else {
    :box(space_named(memory, owner))
  }

  Pointer { holder, field: Field.from_name(field) else panic("there's no field {field}") }
}

// Takes a box's name, or the address that's painted on a space.
pub fn space_named(memory: Memory, name: Str) -> Space {
  if name.strip_prefix("0x")?.parse_digits(16) is some(address) { return Space(address) }
  memory.boxes.keys().first_where(space => memory.boxes.get(space) == name)
    else panic("there's no {name}")
}
