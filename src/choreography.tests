import random
import ./dance { allows }

const home = Tile { column: 0, row: 0 }

test "a figure gets to the far tile, and turns only by quarters" {
  far = Tile { column: each(-3..=3), row: each(-2, -1, 1, 2) }
  var rng = random.new(1), made = 0
  for _ in 0..20 {
    figure = there_and_back(edit rng, home, far, 6 + rng.below(5)) catch :returns_early { continue }
    made += 1
    expect figure.poses.any(pose => pose.tile == far)
    for beat, move in figure.moves {
      expect move.footwork is not :turn or allows(:turn, figure.poses[beat].facing, move.toward)
    }
  }

  expect made > 0  // A short way in many beats is mostly turns, and so often returns early.
}

test "a tile that's too far for the beats is refused" {
  var rng = random.new(1)
  expect there_and_back(edit rng, home, Tile { column: 4, row: 0 }, 4).beats == 4
  expect there_and_back(edit rng, home, Tile { column: 5, row: 0 }, 4) fails :wrong_length
}
