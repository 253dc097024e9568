// Small rooms and short ways to dance in them, for the other tests.
import ./dance { Action, Guest }
import ./figure { Figure }
import ./floor { Floor }
import ./pose { Direction, Footwork, Pose, Tile }
import ./room { Couple, Lead, Room }

pub const uneven_bar: [Footwork; 7] = [:glide, :step, :step, :turn, :glide, :step, :turn]
pub const only_steps: [Footwork; 7] = [:step; 7]

pub fn at(column: Int, row: Int, facing: Direction) -> Pose {
  Pose { tile: Tile { column, row }, facing }
}

// The guest enters at the top left, facing east.
pub fn empty_room(plan: Str, bar: [Footwork; 7] = only_steps) -> Room {
  Room { floor: Floor.parse(plan), entrance: at(0, 0, :east), bar }
}

pub fn couple(start: Pose, notation: Str, is_gallant: Bool = true) -> Couple {
  Couple {
    lead: Lead { name: "Anton", is_gallant },
    partner: "Berta",
    figure: Figure.parse(notation.size, start, notation),
  }
}

// A couple that passes just east of the entrance after two beats, and ends its figure beyond the
// open floor, with the goal on its west.
pub fn ferry_room() -> Room {
  Room { ..empty_room(".~~~*.\n.~~~..\n.~~~.."), couples: [couple(at(5, 0, :north), "WWsEEn")] }
}

// The chaperone turns in place three tiles east of the entrance, and looks at it on the second
// beat of every three.
pub fn watched_room(plan: Str, bar: [Footwork; 7] = only_steps) -> Room {
  Room { ..empty_room(plan, bar), chaperone: Figure.parse(3, at(3, 0, :north), "v<^") }
}

// The letters are n, e, s and w for the directions, and + to take a hand.
pub fn actions(letters: Str) -> List<Action> {
  letters.chars.map(letter => match letter {
    'n' => Action.go(:north)
    'e' => Action.go(:east)
    's' => Action.go(:south)
    'w' => Action.go(:west)
    '+' => Action.take_hand
    else => panic("{letter} isn't an action")
  })
}

pub fn danced(room: Room, letters: Str) -> Guest {
  var guest = Guest.new(room)
  for action in actions(letters) { guest = guest.after(room, action) }
  guest
}
