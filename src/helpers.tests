// Small rooms and short ways to dance in them, for the other tests.
import ./dance { Action, Guest }
import ./figure { Figure }
import ./floor { Floor }
import ./pose { Direction, Footwork, Pose, Tile }
import ./room { Couple, Room }

pub const uneven_bar: [Footwork; 7] = [:glide, :step, :step, :turn, :glide, :step, :turn]
pub const only_steps: [Footwork; 7] = [:step; 7]

pub fn at(column: Int, row: Int, facing: Direction) -> Pose {
  Pose { tile: Tile { column, row }, facing }
}

// The guest enters at the top left, facing east.
pub fn empty_room(plan: Str, bar: [Footwork; 7] = only_steps) -> Room {
  Room { floor: Floor.parse(plan), entrance: at(0, 0, :east), bar }
}

pub fn couple(start: Pose, notation: Str) -> Couple {
  Couple { lead: "Anton", partner: "Berta", figure: Figure.parse(notation.size, start, notation) }
}

pub fn actions(letters: Str) -> List<Action> {
  letters.chars.map(letter => match letter {
    'n' => Action.go(:north)
    'e' => Action.go(:east)
    's' => Action.go(:south)
    'w' => Action.go(:west)
    else => panic("{letter} isn't an action")
  })
}

pub fn danced(room: Room, letters: Str) -> Guest {
  var guest = Guest.new(room)
  for action in actions(letters) { guest = guest.after(room, action) }
  guest
}
