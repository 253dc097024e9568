import ./figure { Figure }
import ./helpers { at, couple, empty_room, ferry_room, random_room, tiles }
import ./model
import ./programme
import ./room { Exchange }

const entrance = Tile { column: 0, row: 0 }
const from_west = Hand { couple: 0, side: :west }

test "a hand is offered only from the next tile, and not across a corner" {
  beat = each(0..18)
  expect offered(ferry_room(), entrance, beat) == if beat % 6 == 2 { some(from_west) } else { none }
}

test "a lead who isn't gallant offers nothing" {
  room = Room { ..ferry_room(), couples: [couple(at(5, 0, :north), "WWsEEn", is_gallant: false)] }
  expect within_reach(room, entrance, 2) == [from_west] and offered(room, entrance, 2) is none
}

test "if two leads could offer a hand, the one who is listed first does" {
  (east, south) = (couple(at(1, 0, :north), "v^"), couple(at(0, 1, :north), "v^"))
  room = empty_room("..\n..")
  expect offered(Room { ..room, couples: [east, south] }, entrance, 0) == from_west
  expect offered(Room { ..room, couples: [south, east] }, entrance, 0)
    == Hand { couple: 0, side: :north }
}

test "no hand is offered if she'd be swung into a wall" {
  north_of_couple = Tile { column: 1, row: 0 }
  expect within_reach(ferry_room(), north_of_couple, 3) == [Hand { couple: 0, side: :north }]
  expect offered(ferry_room(), north_of_couple, 3) is none
}

test "no hand is offered if she'd meet another couple" {
  var room = ferry_room()
  room.couples.push(couple(at(0, 1, :north), ">^", is_gallant: false))
  expect from_west.first_hazard(room, 2) == :collided(1) and offered(room, entrance, 2) is none
}

test "the whole figure has to be clear, even the part after she's set down" {
  couples: List<room.Couple> = [couple(at(5, 1, :north), "WWsEEn")]
  beside = Tile { column: 5, row: 1 }
  expect offered(Room { ..empty_room("......\n......\n......"), couples }, beside, 5) is not none
  expect offered(Room { ..empty_room("..#...\n......\n......"), couples }, beside, 5) is none
}

test "the hand goes with the gallant lead when he changes partners" {
  var changing = Room { ..ferry_room(), exchange: Exchange { first: 0, second: 1 } }
  changing.couples.push(couple(at(5, 2, :north), "<>^", is_gallant: false))
  expect offered(changing, entrance, 2) == from_west
  expect offered(changing, entrance, 8) is none
  expect offered(changing, entrance, 14) == from_west
}

test "no hand is offered if the chaperone would see her on the way" {
  watched = Room { ..ferry_room(), chaperone: Figure.parse(3, at(2, 2, :south), "^<v") }
  expect from_west.first_hazard(watched, 2) == :caught and offered(watched, entrance, 2) is none

  unwatched = Room { ..ferry_room(), chaperone: Figure.parse(3, at(2, 2, :south), "<^v") }
  expect offered(unwatched, entrance, 2) == from_west
}

fn expect_offers_match(place: Room, beat: Int) {
  for tile in tiles(place) {
    expect offered(place, tile, beat).map(hand => (hand.couple, hand.side))
      == model.offer(place, (tile.column, tile.row), beat)
  }
}

test "offers match the model on every tile and beat of every ballroom" {
  for errand in programme.errands() {
    for beat in 0..errand.ballroom.room.period() { expect_offers_match(errand.ballroom.room, beat) }
  }
}

test "offers match the model in any room" (seed: u32, from: u8) {
  place = random_room(seed)
  for beat in Int(from)..Int(from) + 30 { expect_offers_match(place, beat) }
}
