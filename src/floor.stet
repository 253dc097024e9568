// The plan of a ballroom's floor.
import ./pose { Path, Spot, Tile }

// The guest may cross the `open_floor` only on a dancer's arm. She delivers the note on a `goal`.
pub type Ground = parquet | open_floor | goal | pillar | wall

pub type Floor { pub readonly rows: List<List<Ground>> }
pub type FloorError = unknown_ground | not_rectangular

// Reads a plan with a character for each tile: . for parquet, ~ for open floor, * for a goal and #
// for a pillar. The walls are around it.
pub fn Floor.parse(plan: Str) -> Floor {
  var rows = List<List<Ground>>()
  for line in plan.lines() {
    var row = List<Ground>()
    for symbol in line.chars { row.push(ground_for(symbol)) }
    rows.push(row)
  }

  if rows.is_empty() or rows.any(row => row.size != rows[0].size) {
    fail FloorError.not_rectangular
  }

  Floor { rows }
}

fn ground_for(symbol: Char) -> Ground {
  match symbol {
    '.' => :parquet
    '~' => :open_floor
    '*' => :goal
    '#' => :pillar
    else => fail FloorError.unknown_ground
  }
}

pub fn Floor.ground(self, tile: Tile) -> Ground {
  claim result == @ground_at(tile.spot())

  row = @rows.get(tile.row) else return :wall
  row.get(tile.column) else :wall
}

pub spec fn Floor.ground_at(self, spot: Spot) -> Ground {
  is_inside = 0 <= spot.row < @rows.size and 0 <= spot.column < @rows[spot.row].size
  if is_inside { @rows[spot.row][spot.column] } else { :wall }
}

pub spec fn Floor.has_space_at(self, spot: Spot) -> Bool {
  @ground_at(spot) is :parquet | :open_floor | :goal
}

pub spec fn Floor.has_space_along(self, path: Path) -> Bool {
  @has_space_at(path.middle()) and @has_space_at(path.to)
}

pub spec fn Floor.is_open_along(self, path: Path) -> Bool {
  @ground_at(path.middle()) is :open_floor or @ground_at(path.to) is :open_floor
}

pub fn Floor.is_solid(self, tile: Tile) -> Bool {
  claim result != @has_space_at(tile.spot())

  @ground(tile) is :pillar | :wall
}

test "a plan is read by column and row, and has walls all around" {
  floor = Floor.parse(".~#\n..*")
  expect floor.ground(Tile { column: 1, row: 0 }) == :open_floor
  expect floor.ground(Tile { column: 2, row: 1 }) == :goal
  expect floor.is_solid(Tile { column: each(-1, 2, 3), row: 0 })
  expect floor.is_solid(Tile { column: 0, row: each(-1, 2) })
  expect not floor.is_solid(Tile { column: each(0, 1), row: each(0, 1) })
}

expect Floor.parse("..\n.") fails :not_rectangular
expect Floor.parse("") fails :not_rectangular
expect Floor.parse(".x") fails :unknown_ground
