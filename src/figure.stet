// A figure is a round of moves, one to a beat, which a dancer repeats all night.
import ./pose { Direction, Move, Path, Pose, Spot, Stride, is_away }

// `poses[i]` is the pose after i beats.
pub type Figure {
  pub readonly beats: Size,
  pub readonly moves: List<Move>,
  pub readonly poses: List<Pose>,
}
  claim @beats > 0 and @moves.size == @beats and @poses.size == @beats + 1
  claim every i in 0..@beats { leads_to(@poses[i], @moves[i], @poses[i + 1]) }
  // It comes back to its starting pose on its last beat, and on no earlier one.
  claim @poses[@beats] == @poses[0]
  claim every i in 1..@beats { @poses[i] != @poses[0] }

pub type FigureError = unknown_move | wrong_length | does_not_return | returns_early

pub spec fn leads_to(before: Pose, move: Move, after: Pose) -> Bool {
  after.facing == move.toward
    and is_away(before.tile, move.toward, move.footwork.length, after.tile)
}

pub fn Figure.new(beats: Size, start: Pose, moves: [Move]) -> Figure {
  claim if succeeds {
    result.beats == beats and result.poses[0] == start and result.moves == moves
  }

  if beats == 0 or moves.size != beats { fail FigureError.wrong_length }

  var poses: List<Pose> = [start]
  for at, move in moves {
    poses.push(Pose { tile: poses[at].tile.stride(move).to, facing: move.toward })
  }

  if poses[beats] != start { fail FigureError.does_not_return }
  for i in 1..beats {
    if poses[i] == start { fail FigureError.returns_early }
  }

  Figure { beats, moves, poses }
}

// Reads a figure with a character for each beat: N, E, S or W for a glide, n, e, s or w for a step,
// and ^, >, v or < for a turn.
pub fn Figure.parse(beats: Size, start: Pose, notation: Str) -> Figure {
  var moves = List<Move>()
  for symbol in notation.chars { moves.push(move_for(symbol)) }
  Figure.new(beats, start, moves)
}

fn move_for(symbol: Char) -> Move {
  Move {
    footwork: match symbol {
      'N' | 'E' | 'S' | 'W' => :glide
      'n' | 'e' | 's' | 'w' => :step
      else => :turn
    },
    toward: match symbol {
      'N' | 'n' | '^' => :north
      'E' | 'e' | '>' => :east
      'S' | 's' | 'v' => :south
      'W' | 'w' | '<' => :west
      else => fail FigureError.unknown_move
    },
  }
}

// In these methods, `beat` is the number of beats that the band has played so far.
pub fn Figure.pose_at(self, beat: Int) -> Pose {
  // The dancer is in the starting pose after each whole figure, and at no other time.
  claim (result == @poses[0]) == (beat.floor_mod(@beats) == 0)

  @poses[beat.floor_mod(@beats)]
}

pub fn Figure.next_move(self, beat: Int) -> Move { @moves[beat.floor_mod(@beats)] }

pub fn Figure.next_stride(self, beat: Int) -> Stride {
  // The dancer never jumps, even from the end of one round to the start of the next.
  claim result.path() == @next_path(beat)

  @pose_at(beat).tile.stride(@next_move(beat))
}

pub fn Figure.beats_left(self, beat: Int) -> Size { @beats - beat.floor_mod(@beats) }

pub spec fn Figure.spot_at(self, beat: Int) -> Spot { @poses[beat.floor_mod(@beats)].tile.spot() }

pub spec fn Figure.facing_at(self, beat: Int) -> Direction { @poses[beat.floor_mod(@beats)].facing }

pub spec fn Figure.next_path(self, beat: Int) -> Path {
  Path { from: @spot_at(beat), to: @spot_at(beat + 1) }
}
