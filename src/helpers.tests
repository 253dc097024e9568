// Rooms, and short ways to dance in them, for the other tests.
import random { Rng }
import ./app { Place }
import ./dance { Action, Guest }
import ./figure { Figure }
import ./floor { Floor }
import ./pose { Direction, Footwork, Pose, Tile }
import ./programme
import ./room { Couple, Exchange, Lead, Room }

pub const errands = programme.errands()

// The seven rooms, and then the 999 encores.
pub const all_places = List.filled_by(7, index => Place.room(index))
  + List.filled_by(999, index => Place.encore(index + 1))

pub const wide_floor = ".......\n.......\n.......\n......."

pub const uneven_bar: [Footwork; 7] = [:glide, :step, :step, :turn, :glide, :step, :turn]
pub const only_steps: [Footwork; 7] = [:step; 7]

pub fn at(column: Int, row: Int, facing: Direction) -> Pose {
  Pose { tile: Tile { column, row }, facing }
}

// The guest enters at the top left, facing east.
pub fn empty_room(plan: Str, bar: [Footwork; 7] = only_steps) -> Room {
  Room { floor: Floor.parse(plan), entrance: at(0, 0, :east), bar }
}

pub fn couple(start: Pose, notation: Str, is_gallant: Bool = true) -> Couple {
  Couple {
    lead: Lead { name: "Anton", is_gallant },
    partner: "Berta",
    figure: Figure.parse(notation.size, start, notation),
  }
}

// A couple that passes just east of the entrance after two beats, and ends its figure beyond the
// open floor, with the goal on its west.
pub fn ferry_room() -> Room {
  Room { ..empty_room(".~~~*.\n.~~~..\n.~~~.."), couples: [couple(at(5, 0, :north), "WWsEEn")] }
}

// The chaperone turns in place three tiles east of the entrance, and looks at it on the second
// beat of every three.
pub fn watched_room(plan: Str, bar: [Footwork; 7] = only_steps) -> Room {
  Room { ..empty_room(plan, bar), chaperone: Figure.parse(3, at(3, 0, :north), "v<^") }
}

// The letters are n, e, s and w for the directions, and + to take a hand.
pub fn actions(letters: Str) -> List<Action> {
  letters.chars.map(letter => match letter {
    'n' => Action.go(:north)
    'e' => Action.go(:east)
    's' => Action.go(:south)
    'w' => Action.go(:west)
    '+' => Action.take_hand
    else => panic("{letter} isn't an action")
  })
}

pub fn danced(room: Room, letters: Str) -> Guest {
  var guest = Guest.new(room)
  for action in actions(letters) { guest = guest.after(room, action) }
  guest
}

pub fn tiles(room: Room) -> List<Tile> {
  var all = List<Tile>()
  for row, grounds in room.floor.rows {
    for column in 0..grounds.size { all.push(Tile { column, row }) }
  }

  all
}

// Returns a small, crowded room. Its dancers may well run into walls, pillars and each other, and
// it may have no route.
pub fn random_room(seed: u32) -> Room {
  var rng = random.new(seed), plan = "", bar = only_steps
  for _ in 0..5 {
    for _ in 0..6 {
      plan.push(one_of(edit rng, "...................~~~#*".bytes))
    }

    plan.push('\n')
  }

  for edit footwork in bar {
    footwork = one_of(edit rng, [Footwork.glide, :step, :step, :turn])
  }

  var room = Room { floor: Floor.parse(plan), entrance: random_pose(edit rng), bar }
  for index in 0..rng.below(4) {
    lead = Lead { name: "Lead {index}", is_gallant: rng.chance(0.7) }
    figure = random_figure(edit rng, rng.between(1, 6))
    room.couples.push(Couple { lead, partner: "Berta", figure })
  }

  if not room.couples.is_empty() and rng.chance(0.6) {
    count = room.couples.size
    room.exchange = Exchange { first: rng.below(count), second: rng.below(count) }
  }

  if rng.chance(0.5) { room.chaperone = random_figure(edit rng, 3) }
  room
}

fn one_of<T: Copy>(edit rng: Rng, choices: [T]) -> T { choices[rng.below(choices.size)] }

fn random_pose(edit rng: Rng) -> Pose {
  at(rng.below(6), rng.below(5), one_of(edit rng, Direction.all))
}

// Draws moves until they happen to make a figure.
fn random_figure(edit rng: Rng, beats: Size) -> Figure {
  start = random_pose(edit rng)
  loop {
    var notation = ""
    for _ in 0..beats { notation.push(one_of(edit rng, "NESWneswnesw^>v<".bytes)) }
    return Figure.parse(beats, start, notation) catch _ { continue }
  }
}
