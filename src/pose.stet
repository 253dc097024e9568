// Where a dancer stands, and how one beat moves them.

pub table Direction | across: Int | down: Int {
  north             | 0           | -1
  east              | 1           | 0
  south             | 0           | 1
  west              | -1          | 0
}

// A long glide, a short step or a turn in place, with the number of tiles that it covers.
pub table Footwork | length: Int {
  glide            | 2
  step             | 1
  turn             | 0
}

pub data Tile { column: Int, row: Int }
pub data Pose { tile: Tile, facing: Direction }
pub data Move { footwork: Footwork, toward: Direction }

// The tiles of one beat's move. `through` is the middle of a glide, and otherwise the same as `to`.
pub data Stride { from: Tile, through: Tile, to: Tile }

pub spec fn is_away(from: Tile, direction: Direction, distance: Int, to: Tile) -> Bool {
  match direction {
    :north => to.column == from.column and to.row == from.row - distance
    :east => to.column == from.column + distance and to.row == from.row
    :south => to.column == from.column and to.row == from.row + distance
    :west => to.column == from.column - distance and to.row == from.row
  }
}

pub fn Tile.shifted(self, direction: Direction, distance: Int = 1) -> Tile {
  claim is_away(self, direction, distance, result)

  Tile { column: @column + direction.across * distance, row: @row + direction.down * distance }
}

pub fn Tile.stride(self, move: Move) -> Stride {
  Stride {
    from: self,
    through: @shifted(move.toward, min(move.footwork.length, 1)),
    to: @shifted(move.toward, move.footwork.length),
  }
}

pub fn Stride.touches(self, tile: Tile) -> Bool { tile == @through or tile == @to }

// Two dancers collide if they need the same tile or pass through each other. One may follow another
// onto the tile that the other is leaving.
pub fn Stride.meets(self, other: Stride) -> Bool {
  @touches(other.through) or @touches(other.to) or (@touches(other.from) and other.touches(@from))
}

pub fn Stride.shifted(self, side: Direction) -> Stride {
  Stride { from: @from.shifted(side), through: @through.shifted(side), to: @to.shifted(side) }
}
