import ./helpers { at, couple, empty_room }

const wide_floor = ".......\n.......\n.......\n......."

fn named(name: Str, start: Pose, notation: Str) -> Couple {
  Couple { ..couple(start, notation), lead: Lead { name, is_gallant: true } }
}

fn changing_room() -> Room {
  Room {
    ..empty_room(wide_floor),
    couples: [
      named("A", at(0, 2, :north), "eswn"),
      named("B", at(2, 2, :north), "es<wn"),
      named("C", at(4, 2, :north), "eeswwn"),
    ],
    exchange: Exchange { first: 0, second: 2 },
  }
}

fn leads(room: Room, beat: Int) -> Text {
  List.filled_by(3, index => room.lead_at(index, beat).name).join("")
}

test "two couples change partners only when their figures end together" {
  expect leads(changing_room(), each(0, 4, 6, 11, 24, 35)) == "ABC"
  expect leads(changing_room(), each(12, 16, 18, 23, 36)) == "CBA"
}
