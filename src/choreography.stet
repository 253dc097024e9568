// Makes up figures.
import random { Rng }
import ./figure { Figure }
import ./pose { Direction, Move, Pose, Tile }

// Returns a figure that begins at `home`, goes to `far` and comes back, often by another way.
// Fails if that's too far for so few beats, or if its last turns bring it round too soon.
pub fn there_and_back(edit rng: Rng, home: Tile, far: Tile, beats: Size) -> Figure {
  require home != far
  claim if succeeds { result.beats == beats and result.poses[0].tile == home }

  var moves = quickest_way(edit rng, home, far) + quickest_way(edit rng, far, home)
  while moves.size < beats { draw_out(edit rng, edit moves) }
  Figure.new(beats, Pose { tile: home, facing: moves[moves.size - 1].toward }, moves)
}

fn quickest_way(edit rng: Rng, from: Tile, to: Tile) -> List<Move> {
  var legs = [
    straight(if to.column > from.column { :east } else { :west }, (to.column - from.column).abs()),
    straight(if to.row > from.row { :south } else { :north }, (to.row - from.row).abs()),
  ]

  rng.shuffle(edit legs)
  legs[0] + legs[1]
}

fn straight(toward: Direction, distance: Size) -> List<Move> {
  List.filled(distance / 2, Move { footwork: :glide, toward })
    + List.filled(distance % 2, Move { footwork: :step, toward })
}

// Tries to add a beat, by dancing a glide as two steps or by turning a quarter after a move.
fn draw_out(edit rng: Rng, edit moves: List<Move>) {
  at = rng.below(moves.size)
  move = moves[at]
  if moves.any(other => other.footwork is :glide) and rng.below(4) > 0 {
    if move.footwork is not :glide { return }
    moves[at].footwork = :step
    moves.insert(at, Move { footwork: :step, toward: move.toward })
  } else if moves.get(at + 1)?.footwork != :turn {
    // A turn that came next would no longer be a quarter.
    sides: [Direction; 2] = if move.toward is :north | :south {
      [:east, :west]
    } else {
      [:north, :south]
    }

    moves.insert(at + 1, Move { footwork: :turn, toward: sides[rng.below(2)] })
  }
}
