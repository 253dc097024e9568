import ./helpers { actions, at, couple, empty_room, ferry_room, uneven_bar }
import ./room { Exchange }

test "a room with a route becomes a ballroom, and the route is the shortest" {
  expect Ballroom.new(empty_room("...*", uneven_bar)).route == actions("ee")
  expect Ballroom.new(ferry_room()).route == actions("sn++++")
}

test "a room with no route is refused" {
  expect Ballroom.new(empty_room(each("..#*", "..~*", "...."))) fails NoRoute {}
}

test "a room with a flaw is refused, even though it has a route" {
  room = Room { ..empty_room("..*\n..."), couples: [couple(at(0, 0, :north), "sn")] }
  expect shortest(room, Guest.new(room)) == actions("ee")
  expect Ballroom.new(room) fails :entrance_occupied
}

test "a clear corridor is refused if the bar can't be danced along it" {
  expect Ballroom.new(empty_room(".....*")).route.size == 5
  expect Ballroom.new(empty_room(".....*", uneven_bar)) fails NoRoute {}
}

test "the search will mark time for several bars, until the partners change" {
  room = Room {
    ..ferry_room(),
    couples: [
      couple(at(5, 0, :north), "WWsEEn", is_gallant: false),
      couple(at(5, 2, :north), "<><>^"),
    ],
    exchange: Exchange { first: 0, second: 1 },
  }

  expect room.period() == 420 and Ballroom.new(room).route.size == 36
}

test "the check refuses a route that stops short, breaks step or dances on past the goal" {
  expect crosses(empty_room("..*"), actions("ee"))
  expect not crosses(empty_room("..*"), actions(each("", "e", "nee", "e+e", "eewe")))
}
