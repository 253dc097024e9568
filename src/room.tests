import ./helpers { at, couple, empty_room, random_room, watched_room, wide_floor }
import ./model

fn named(name: Str, start: Pose, notation: Str) -> Couple {
  Couple { ..couple(start, notation), lead: Lead { name, is_gallant: true } }
}

fn changing_room() -> Room {
  Room {
    ..empty_room(wide_floor),
    couples: [
      named("A", at(0, 2, :north), "eswn"),
      named("B", at(2, 2, :north), "es<wn"),
      named("C", at(4, 2, :north), "eeswwn"),
    ],
    exchange: Exchange { first: 0, second: 2 },
  }
}

fn leads(room: Room, beat: Int) -> Text {
  List.filled_by(3, index => room.lead_at(index, beat).name).join("")
}

test "two couples change partners only when their figures end together" {
  expect leads(changing_room(), each(0, 4, 6, 11, 24, 35)) == "ABC"
  expect leads(changing_room(), each(12, 16, 18, 23, 36)) == "CBA"
}

test "the leads and the period match the model in any room" (seed: u32) {
  room = random_room(seed)
  expect room.period() % model.cycle(room) == 0
  for beat in 0..150 {
    expect List.filled_by(room.couples.size, index => room.lead_at(index, beat))
      == model.leads(room, beat)
  }
}

fn columns_seen(room: Room, beat: Int) -> List<Int> { room.gaze_at(beat).map(tile => tile.column) }

test "the chaperone's gaze comes around every three beats" {
  bar = each(0, 3, 300)
  expect columns_seen(watched_room(wide_floor), bar) == []
  expect columns_seen(watched_room(wide_floor), bar + 1) == [3, 3, 3]
  expect columns_seen(watched_room(wide_floor), bar + 2) == [2, 1, 0]
}

test "she can't see past a pillar or a couple" {
  expect columns_seen(watched_room(".#.."), 2) == [2]

  screened = Room { ..watched_room(wide_floor), couples: [couple(at(0, 1, :south), "enws")] }
  expect columns_seen(screened, 2) == [2]
}
