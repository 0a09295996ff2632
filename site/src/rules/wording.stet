// How the listing words what happens in a run.
import ./game { Event }
import ./memory { Memory, Statement }

pub type Kind = allocate | link | unlink | free | comment

// `memory` is as the event's frame left it.
pub fn lines_for(event: Event, memory: Memory) -> List<(Kind, Text)> {
  match event {
    :ran(statement, _) => [(kind_of(statement), code_for(memory, statement))]
    :swept(_, name, _, cleared) => {
      comments = cleared.map(pointer => "// {code_for(memory, :unlink(pointer))}").sorted()
      [(Kind.free, "free({name})")] + comments.map(comment => (Kind.comment, comment))
    }
    :promoted(level) => [(:comment, "// ./{level.app.name}")]
  }
}

table kind_of(statement: Statement) -> Kind {
  :allocate(_, _, _) => :allocate
  :link(_, _) or :weak_link(_, _) or :cache_hit(_, _) => :link
  :unlink(_)         => :unlink
}

fn code_for(memory: Memory, statement: Statement) -> Text {
  pointer = statement.pointer()
  value = match statement {
    :allocate(_, _, name) => "new {name}"
    :link(_, space) => memory.name_of(:box(space))
    :weak_link(_, space) => "weak {memory.name_of(:box(space))}"
    :cache_hit(_, space) => "strong {memory.name_of(:box(space))}"
    :unlink(_) => "null"
  }

  "{memory.name_of(pointer.holder)}.{pointer.field.name} = {value}"
}
