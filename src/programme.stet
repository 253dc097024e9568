// The evening's seven ballrooms.
import ./figure { Figure }
import ./floor { Floor }
import ./pose { Direction, Pose, Tile }
import ./room { Bar, Couple, Exchange, Lead, Room }
import ./route { Ballroom }

// `advice` introduces what's new in the room, and `note` is shown once it has been delivered.
pub data Errand { title: Text, advice: Text, note: Text, ballroom: Ballroom }
  where ballroom.room.first_beat == 1

// Fails if a figure doesn't return on its stated beat, or a room has a flaw or no route.
pub fn errands() -> List<Errand> {
  [
    anteroom(),
    long_gallery(),
    orangery(),
    hall_of_mirrors(),
    cotillion_room(),
    winter_garden(),
    grand_ballroom(),
  ]
}

const opening_bar: Bar = [:glide, :step, :step, :turn, :glide, :step, :turn]
const supper_bar: Bar = [:glide, :step, :turn, :step, :glide, :turn, :step]
const midnight_bar: Bar = [:step, :glide, :step, :turn, :glide, :turn, :step]

const anton = Lead { name: "Anton", is_gallant: false }
const casimir = Lead { name: "Casimir", is_gallant: false }
const emil = Lead { name: "Emil", is_gallant: false }
const gustav = Lead { name: "Gustav", is_gallant: true }
const ivo = Lead { name: "Ivo", is_gallant: true }
const leo = Lead { name: "Leo", is_gallant: true }

fn at(column: Int, row: Int, facing: Direction) -> Pose {
  Pose { tile: Tile { column, row }, facing }
}

fn anteroom() -> Errand {
  plan = """
    .........
    ...#.....
    ......#.*
    ...#.....
    .........
    """
  room = Room { floor: Floor.parse(plan), entrance: at(0, 2, :east), bar: opening_bar }

  Errand {
    title: "The Anteroom",
    advice: "Stop on the ♥. You glide only the way you face, so spend each turn on the glide "
      + "to come.",
    note: "I have saved you a dance.",
    ballroom: Ballroom.new(room),
  }
}

fn long_gallery() -> Errand {
  plan = """
    ...#..#..#...
    .............
    ............*
    .............
    ...#..#..#...
    """
  room = Room {
    floor: Floor.parse(plan),
    entrance: at(0, 2, :east),
    bar: opening_bar,
    couples: [
      Couple { lead: anton, partner: "Berta", figure: Figure.parse(4, at(3, 1, :north), "eswn") },
      Couple { lead: casimir, partner: "Dora", figure: Figure.parse(6, at(6, 3, :west), "nnessw") },
      Couple { lead: emil, partner: "Flora", figure: Figure.parse(5, at(10, 1, :east), "Swnne") },
    ],
  }

  Errand {
    title: "The Long Gallery",
    advice: "Each couple repeats its own figure. The arrow under a couple is its next move.",
    note: "I cannot count to seven.",
    ballroom: Ballroom.new(room),
  }
}

fn orangery() -> Errand {
  plan = """
    ....~~~~~....
    ....~~~~~....
    ....~~~~~..#.
    ....~~~~~...*
    ....~~~~~..#.
    .#..~~~~~....
    ....~~~~~....
    """
  room = Room {
    floor: Floor.parse(plan),
    entrance: at(0, 3, :east),
    bar: opening_bar,
    couples: [
      Couple {
        lead: gustav,
        partner: "Hedy",
        figure: Figure.parse(10, at(9, 4, :north), "NWWWssEEE^"),
      },
    ],
  }

  Errand {
    title: "The Orangery",
    advice: "Nobody crosses the open floor (~) alone. Get beside a lead marked + and take "
      + "his hand, and he will carry you until his figure ends at ◇.",
    note: "Then count to four, and then to three.",
    ballroom: Ballroom.new(room),
  }
}

fn hall_of_mirrors() -> Errand {
  plan = """
    ..~~~...~~~.*
    ..~~~...~~~..
    ..~~~...~~~..
    ..~~~...~~~..
    ..~~~...~~~..
    ..~~~...~~~..
    ..~~~.#.~~~..
    """
  room = Room {
    floor: Floor.parse(plan),
    entrance: at(0, 6, :north),
    bar: supper_bar,
    couples: [
      Couple { lead: gustav, partner: "Dora", figure: Figure.parse(6, at(5, 2, :east), "nWWsEE") },
      Couple { lead: leo, partner: "Mitzi", figure: Figure.parse(8, at(11, 4, :east), "sWW^nEee") },
      Couple { lead: anton, partner: "Flora", figure: Figure.parse(4, at(6, 3, :west), "nesw") },
    ],
  }

  Errand {
    title: "The Hall of Mirrors",
    advice: "You keep to the side of the couple that you joined. A hand is offered only if "
      + "the whole figure is clear on that side.",
    note: "But you dance with everyone.",
    ballroom: Ballroom.new(room),
  }
}

fn cotillion_room() -> Errand {
  plan = """
    ....~~~~.....
    ....~~~~...#.
    .#..~~~~.....
    ....~~~~.....
    ....~~~~.....
    ....~~~~..#..
    ....~~~~....*
    """
  room = Room {
    floor: Floor.parse(plan),
    entrance: at(0, 0, :east),
    bar: supper_bar,
    couples: [
      Couple { lead: emil, partner: "Klara", figure: Figure.parse(8, at(8, 3, :east), "nWWwsEEe") },
      Couple { lead: ivo, partner: "Rosa", figure: Figure.parse(4, at(9, 3, :west), "nesw") },
    ],
    exchange: Exchange { first: 0, second: 1 },
  }

  Errand {
    title: "The Cotillion Room",
    advice: "These couples change partners whenever their figures end together, and only Ivo "
      + "will offer a hand.",
    note: "Only to get nearer to you.",
    ballroom: Ballroom.new(room),
  }
}

fn winter_garden() -> Errand {
  plan = """
    ....#...#....
    .............
    ..#.......#..
    ............*
    ..#.......#..
    .............
    ....#...#....
    """
  room = Room {
    floor: Floor.parse(plan),
    entrance: at(0, 5, :east),
    bar: supper_bar,
    couples: [
      Couple { lead: anton, partner: "Hedy", figure: Figure.parse(6, at(3, 2, :north), "esswnn") },
      Couple { lead: casimir, partner: "Berta", figure: Figure.parse(4, at(6, 1, :north), "eswn") },
      Couple { lead: emil, partner: "Mitzi", figure: Figure.parse(5, at(9, 5, :south), "wNess") },
    ],
    chaperone: Figure.parse(3, at(7, 4, :north), "Snn"),
  }

  Errand {
    title: "The Winter Garden",
    advice: "The chaperone dances in three, and ! marks where she looks next. She can't see "
      + "past a pillar or a couple.",
    note: "My aunt suspects. Ask me quickly.",
    ballroom: Ballroom.new(room),
  }
}

fn grand_ballroom() -> Errand {
  plan = """
    ..~~~....~~.*
    ..~~~....~~..
    ..~~~....~~..
    ..~~~....~~..
    ..~~~....~~..
    ..~~~.#..~~..
    ..~~~....~~..
    """
  room = Room {
    floor: Floor.parse(plan),
    entrance: at(0, 6, :north),
    bar: midnight_bar,
    couples: [
      Couple { lead: ivo, partner: "Klara", figure: Figure.parse(6, at(5, 2, :east), "nWWsEE") },
      Couple { lead: emil, partner: "Rosa", figure: Figure.parse(4, at(6, 2, :west), "nesw") },
      Couple { lead: leo, partner: "Dora", figure: Figure.parse(8, at(11, 4, :east), "sWW^nEee") },
    ],
    exchange: Exchange { first: 0, second: 1 },
    chaperone: Figure.parse(3, at(7, 6, :north), "ew^"),
  }

  Errand {
    title: "The Grand Ballroom",
    advice: "It's the last waltz, and everyone is on the floor.",
    note: "This dance, and all the rest?",
    ballroom: Ballroom.new(room),
  }
}
