// Where a dancer stands, and how one beat moves them.

pub table Direction | across: Int | down: Int {
  north             | 0           | -1
  east              | 1           | 0
  south             | 0           | 1
  west              | -1          | 0
}

// A long glide, a short step or a turn in place, with the number of tiles that it covers.
pub table Footwork | length: Int {
  glide            | 2
  step             | 1
  turn             | 0
}

pub data Tile { column: Int, row: Int }
pub data Pose { tile: Tile, facing: Direction }
pub data Move { footwork: Footwork, toward: Direction }

// The tiles of one beat's move. `through` is the middle of a glide, and otherwise the same as `to`.
pub type Stride { pub readonly from: Tile, pub readonly through: Tile, pub readonly to: Tile }
  claim @through.spot() == Path { from: @from.spot(), to: @to.spot() }.middle()

// The claims speak of spots and paths, whose numbers have no limit. A path is one beat's move, and
// says only where that begins and ends.
pub spec data Spot { column: Int, row: Int }
pub spec data Path { from: Spot, to: Spot }

pub spec fn Tile.spot(self) -> Spot { Spot { column: @column, row: @row } }

pub spec fn Stride.path(self) -> Path { Path { from: @from.spot(), to: @to.spot() } }

pub spec fn Spot.away(self, direction: Direction, distance: Int) -> Spot {
  match direction {
    :north => Spot { column: @column, row: @row - distance }
    :east => Spot { column: @column + distance, row: @row }
    :south => Spot { column: @column, row: @row + distance }
    :west => Spot { column: @column - distance, row: @row }
  }
}

// The first spot on the way, which is the last one too unless the path is a glide.
pub spec fn Path.middle(self) -> Spot {
  Spot { column: one_nearer(@from.column, @to.column), row: one_nearer(@from.row, @to.row) }
}

spec fn one_nearer(from: Int, to: Int) -> Int {
  if to > from { from + 1 } else if to < from { from - 1 } else { from }
}

pub spec fn Path.covers(self, spot: Spot) -> Bool { spot == @middle() or spot == @to }

// The two need the same spot, or each goes over the spot that the other is leaving.
pub spec fn Path.collides_with(self, other: Path) -> Bool {
  other.covers(@middle()) or other.covers(@to) or (other.covers(@from) and @covers(other.from))
}

pub spec fn is_away(from: Tile, direction: Direction, distance: Int, to: Tile) -> Bool {
  to.spot() == from.spot().away(direction, distance)
}

pub fn Tile.shifted(self, direction: Direction, distance: Int = 1) -> Tile {
  claim is_away(self, direction, distance, result)

  Tile { column: @column + direction.across * distance, row: @row + direction.down * distance }
}

pub fn Tile.stride(self, move: Move) -> Stride {
  claim result.from == self and is_away(self, move.toward, move.footwork.length, result.to)

  Stride {
    from: self,
    through: @shifted(move.toward, min(move.footwork.length, 1)),
    to: @shifted(move.toward, move.footwork.length),
  }
}

pub fn Stride.touches(self, tile: Tile) -> Bool { tile == @through or tile == @to }

// Two dancers collide if they need the same tile or pass through each other. One may follow another
// onto the tile that the other is leaving.
pub fn Stride.meets(self, other: Stride) -> Bool {
  claim result == @path().collides_with(other.path())

  @touches(other.through) or @touches(other.to) or (@touches(other.from) and other.touches(@from))
}

pub fn Stride.shifted(self, side: Direction) -> Stride {
  claim is_away(@from, side, 1, result.from) and is_away(@to, side, 1, result.to)

  Stride { from: @from.shifted(side), through: @through.shifted(side), to: @to.shifted(side) }
}
