// The latest lines of the program, with the player's own sweeps among them.
import ./rules/game { Event }
import ./rules/memory { Memory }
import ./rules/wording { Kind }

const lines_kept = 24

pub data Line { key number: Int, kind: Kind, code: Text }

pub var lines: List<Line> = []

pub fn clear() { @lines = [] }

pub fn record(event: Event, memory: Memory) {
  for (kind, code) in wording.lines_for(event, memory) {
    @lines.push(Line { number: (@lines.last()?.number else 0) + 1, kind, code })
    if @lines.size > lines_kept { _ = @lines.remove(0) }
  }
}
