// The latest lines of the program, with the player's own sweeps among them.
import ./rules/game { Event }

const lines_kept = 24

pub type Kind = allocate | link | unlink | free | comment
pub data Line { key number: Int, kind: Kind, code: Text }

pub var lines: List<Line> = []

pub fn clear() { @lines = [] }

pub fn record(event: Event) {
  match event {
    :ran(:allocate(_, _, _), code, _) => add(:allocate, code)
    :ran(:link(_, _) | :weak_link(_, _) | :strong_link(_, _), code, _) => add(:link, code)
    :ran(:unlink(_), code, _) => add(:unlink, code)
    :swept(_, name, _) => add(:free, "free({name})")
    :cleared(code) => add(:comment, "// {code}")
    :promoted(level) => add(:comment, "// ./{level.app.name}")
  }
}

fn add(kind: Kind, code: Str) {
  @lines.push(Line { number: (@lines.last()?.number else 0) + 1, kind, code })
  if @lines.size > lines_kept { _ = @lines.remove(0) }
}
