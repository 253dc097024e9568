import ./helpers { at, couple, empty_room, random_room, watched_room, wide_floor }
import ./model
import ./room { Couple, Exchange }

fn room_with(couples: [Couple], plan: Str = wide_floor) -> Room {
  Room { ..empty_room(plan), couples }
}

test "the guest has to enter on the parquet" {
  expect rehearse(empty_room(each("#.*", "~.*", "*.*"))) fails :entrance_not_parquet
  expect rehearse(Room {
    ..empty_room(".*"),
    entrance: at(-1, 0, :east),
  }) fails :entrance_not_parquet
}

test "nobody begins on the entrance, though a dancer may pass over it later" {
  expect rehearse(room_with([couple(at(0, 0, :north), "eswn")])) fails :entrance_occupied
  expect rehearse(Room {
    ..watched_room(wide_floor),
    entrance: at(3, 0, :east),
  }) fails :entrance_occupied

  expect rehearse(room_with([couple(at(1, 0, :east), "swne")])) succeeds
}

test "the chaperone isn't looking at the entrance as the guest comes in" {
  watched = Room { ..empty_room(wide_floor), chaperone: Figure.parse(3, at(3, 0, :west), "^v<") }
  expect rehearse(watched) fails :entrance_watched
  expect rehearse(watched_room(wide_floor)) succeeds
}

test "only two different couples of the room can change partners" {
  two = room_with([couple(at(1, 1, :north), "v^"), couple(at(2, 1, :north), "v^")])
  (first, second) = each((0, 0), (0, 2), (2, 1))
  expect rehearse(Room { ..two, exchange: Exchange { first, second } }) fails :no_such_exchange
  expect rehearse(Room { ..two, exchange: Exchange { first: 1, second: 0 } }) succeeds
}

test "no dancer goes through a wall or a pillar, even in the middle of a glide" {
  gliding = [couple(at(1, 1, :west), "EW")]
  expect rehearse(
    room_with(gliding, each("....\n.#..", "....\n..#.", "....\n...#", "...\n..."))
  ) fails :dancer_blocked
  expect rehearse(room_with(gliding, "....\n.~*~")) succeeds
  expect rehearse(watched_room("...#")) fails :dancer_blocked
}

test "no two dancers share a tile, pass through each other or cross in a glide" {
  one = couple(at(1, 1, :west), each("ew", "EW"))
  other = each(
    couple(at(3, 1, :east), "we"),
    couple(at(2, 1, :east), "we"),
    couple(at(2, 0, :north), "SN"),
  )
  expect rehearse(room_with([one, other])) fails :dancers_collide
}

test "the chaperone keeps out of the couples' way too" {
  expect rehearse(Room {
    ..watched_room(wide_floor),
    couples: [couple(at(2, 0, :west), "ew")],
  }) fails :dancers_collide
}

test "one couple may follow another around" {
  expect rehearse(room_with([
    couple(at(1, 1, :north), "eswn"),
    couple(at(2, 1, :east), "swne"),
  ])) succeeds
}

test "a collision is found even if it takes many rounds to come about" {
  // Each steps onto the tile between them once in its round. They first do so together on beat 19.
  in_four = couple(at(1, 1, :west), "^vew")
  in_five = couple(at(3, 1, :east), "^v^we")
  expect rehearse(room_with([in_four, in_five])) fails :dancers_collide
}

test "a random room passes exactly when the model finds it orderly" {
  for seed in u32(0)..3000 {
    room = random_room(seed)
    if model.is_orderly(room) {
      expect rehearse(room) succeeds
    } else {
      expect rehearse(room) fails _
    }
  }
}
