test "a streak multiplies each box by up to five, until it's let go" {
  var score = Score()
  for points in [100, 200, 300, 400, 500, 500] {
    score.pass_time(2.4)
    expect score.add_box(Style {}).points == points
  }

  score.pass_time(2.6)
  expect score.add_box(Style {}).points == 100
  expect (score.points, score.boxes, score.longest_streak, score.rings) == (2100, 7, 6, 0)
}

test "bonuses are multiplied too" {
  var score = Score()
  expect score.add_box(Style { is_drifting: true }).points == 150
  expect score.add_box(Style { breaks_ring: true }).points == 600
  expect score.add_box(Style { breaks_ring: true, is_drifting: true }).points == 1050
  expect score.rings == 2
}

test "a decoy's bonus adds to the others, before the multiplier" {
  var score = Score()
  expect score.add_box(Style { is_decoy: true }).points == 250
  expect score.add_box(Style { is_decoy: true, breaks_ring: true, is_drifting: true }).points
    == 1000
  expect score.add_box(Style { breaks_ring: true }).points == 900
  expect score.decoys == 2
}
