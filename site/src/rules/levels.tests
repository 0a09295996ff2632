import ./arrows { Arrow }
import ./game { Game }
import ./opening { Start }
import ./playing { play }
import ./wording

// What turned up on one level of one run. The weak arrows are counted after each statement.
data Tally {
  boxes: Int = 0,
  rings: Int = 0,
  decoys: Int = 0,
  weak_arrows: Int = 0,
  weak_arrows_to_live: Int = 0,
}

// The autopilot's tallies, by the level's number. A run that ends early leaves the rest at zero.
fn tallies_for(seed: Int, last_level: Int) -> List<Tally> {
  var run = Game(seed), tallies = List.filled(last_level + 1, Tally {}), level = 1
  play(edit run, last_level, (now, events) => {
    edit tally = tallies[level]
    for event in events {
      if event is :swept(_, _, award, _) {
        tally.boxes += 1
        if award.style.breaks_ring { tally.rings += 1 }
        if award.style.is_decoy { tally.decoys += 1 }
      } else if event is :ran(_, _) {
        weak = now.memory.arrows.filter(arrow => arrow.is_weak)
        tally.weak_arrows += weak.size
        tally.weak_arrows_to_live += weak.count(arrow => now.memory.is_live(arrow.to))
      }
    }

    level = now.level.number
  })

  tallies
}

test "each trap really turns up in a hundred runs of the autopilot" {
  set_time_limit(180s)
  runs = List.filled_by(100, seed => tallies_for(seed, 6))
  expect runs.count(tallies => tallies[3].rings > 0) >= 90
  expect runs.count(tallies => tallies[5].decoys > 0) >= 90
  for (level, boxes_per_decoy) in [(5, 5), (6, 10)] {
    tallies = runs.map(run => run[level])
    expect tallies.sum(it => it.decoys) * boxes_per_decoy >= tallies.sum(it => it.boxes) > 0
    expect tallies.sum(it => it.weak_arrows_to_live) * 3 >= tallies.sum(it => it.weak_arrows) > 0
  }
}

test "driven or parked, no frame before level 5 has a weak arrow, and none has over six" (
  seed: u32,
) {
  set_time_limit(120s)
  (first_level, is_driven) = each((1, true), (1, false), (4, false), (5, false), (6, false))
  var run = Game(seed, from: Start { level: first_level })
  play(edit run, 6, is_driven: is_driven, (now, _) => {
    expect now.memory.arrows.count(arrow => arrow.is_weak)
      <= if now.level.number < 5 { 0 } else { 6 }
  })
}

// This goes by the listing, and keeps its own count and its own queue of weak arrows.
test "every tenth statement from level 5 on takes the oldest weak arrow that it can, and no other does" {
  set_time_limit(120s)
  (seed, first_level) = (each(0..10), each(1, 9))
  var run = Game(seed, from: Start { level: first_level }), level = first_level
  var count = 0, hits = 0, oldest_first = List<Arrow>(), before = copy run.memory
  play(edit run, first_level + 7, (now, events) => {
    for event in events {
      if event is :promoted(next) { level = next.number }
      :ran(statement, _) = event else continue
      (_, code) = wording.lines_for(event, now.memory)[0]
      if level >= 5 { count += 1 }
      oldest = oldest_first.first_where(arrow => {
        before.is_live(arrow.to)
          and not (arrow.from.holder is :box(space) and before.is_garbage(space))
      })

      expect code.contains(" = strong ") == (level >= 5 and count % 10 == 0 and oldest is not none)
      if code.contains(" = strong ") {
        expect statement.arrow() == oldest.map(arrow => Arrow { ..arrow, is_weak: false })
        hits += 1
      }

      if statement.arrow() is some(arrow) and arrow.is_weak { oldest_first.push(arrow) }
    }

    oldest_first.retain(arrow => now.memory.arrows.has(arrow))
    before = now.memory
  })

  expect hits > 0
}
