import ./pose { Tile }

const start = Pose { tile: Tile { column: 3, row: 3 }, facing: :north }

test "a figure follows its notation, and then repeats" {
  figure = Figure.parse(6, start, "Esw<wn")
  round = each(0, 6, 6_000_000)
  expect figure.pose_at(round) == start and figure.beats_left(round) == 6
  expect figure.pose_at(round + 1) == Pose { tile: Tile { column: 5, row: 3 }, facing: :east }
  expect figure.pose_at(round + 4) == Pose { tile: Tile { column: 4, row: 4 }, facing: :west }
  expect figure.next_stride(round + 5).to == start.tile and figure.beats_left(round + 5) == 1
}

test "a figure has to last its stated number of beats" {
  expect Figure.parse(each(0, 3, 5), start, "eswn") fails :wrong_length
  expect Figure.parse(0, start, "") fails :wrong_length
  expect Figure.parse(8, start, "eswneswn") fails :returns_early
}

test "a figure has to end on its first tile, facing the same way" {
  expect Figure.parse(4, start, "Eswn") fails :does_not_return
  expect Figure.parse(4, start, "senw") fails :does_not_return
  expect Figure.parse(5, start, "senw^").beats == 5
}

expect Figure.parse(4, start, "esxn") fails :unknown_move
