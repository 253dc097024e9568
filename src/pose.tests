fn stride(column: Int, row: Int, footwork: Footwork, toward: Direction) -> Stride {
  Tile { column, row }.stride(Move { footwork, toward })
}

test "a glide covers two tiles, a step one and a turn none" {
  expect stride(5, 5, :glide, :north).through == Tile { column: 5, row: 4 }
  expect stride(5, 5, :glide, :north).to == Tile { column: 5, row: 3 }
  expect stride(5, 5, :step, :west).to == Tile { column: 4, row: 5 }
  expect stride(5, 5, :turn, :east).to == Tile { column: 5, row: 5 }
}

test "dancers collide on one tile, head on, and where their glides cross" {
  expect stride(0, 0, :step, :east).meets(stride(2, 0, :step, :west))
  expect stride(0, 0, :step, :east).meets(stride(1, 0, :step, :west))
  expect stride(0, 0, :glide, :east).meets(stride(1, 0, :glide, :west))
  expect stride(0, 0, :glide, :east).meets(stride(1, 0, :turn, :west))
  expect stride(0, 1, :glide, :east).meets(stride(1, 0, :glide, :south))
}

test "a dancer can follow another, but can't overtake" {
  expect not stride(0, 0, :step, :east).meets(stride(1, 0, :step, :east))
  expect stride(0, 0, :glide, :east).meets(stride(1, 0, :step, :east))
}
