import ./figure { Figure }
import ./helpers { at, couple, empty_room, ferry_room }
import ./programme
import ./room { Exchange }

const entrance = Tile { column: 0, row: 0 }
const from_west = Hand { couple: 0, side: :west }

test "a hand is offered only from the next tile, and not across a corner" {
  beat = each(0..18)
  expect offered(ferry_room(), entrance, beat) == if beat % 6 == 2 { some(from_west) } else { none }
}

test "a lead who isn't gallant offers nothing" {
  room = Room { ..ferry_room(), couples: [couple(at(5, 0, :north), "WWsEEn", is_gallant: false)] }
  expect within_reach(room, entrance, 2) == [from_west] and offered(room, entrance, 2) is none
}

test "no hand is offered if she'd be swung into a wall" {
  north_of_couple = Tile { column: 1, row: 0 }
  expect within_reach(ferry_room(), north_of_couple, 3) == [Hand { couple: 0, side: :north }]
  expect offered(ferry_room(), north_of_couple, 3) is none
}

test "no hand is offered if she'd meet another couple" {
  var room = ferry_room()
  room.couples.push(couple(at(0, 1, :north), ">^", is_gallant: false))
  expect from_west.first_hazard(room, 2) == :collided(1) and offered(room, entrance, 2) is none
}

test "the whole figure has to be clear, even the part after she's set down" {
  couples: List<room.Couple> = [couple(at(5, 1, :north), "WWsEEn")]
  beside = Tile { column: 5, row: 1 }
  expect offered(Room { ..empty_room("......\n......\n......"), couples }, beside, 5) is not none
  expect offered(Room { ..empty_room("..#...\n......\n......"), couples }, beside, 5) is none
}

test "the hand goes with the gallant lead when he changes partners" {
  var changing = Room { ..ferry_room(), exchange: Exchange { first: 0, second: 1 } }
  changing.couples.push(couple(at(5, 2, :north), "<>^", is_gallant: false))
  expect offered(changing, entrance, 2) == from_west
  expect offered(changing, entrance, 8) is none
  expect offered(changing, entrance, 14) == from_west
}

test "no hand is offered if the chaperone would see her on the way" {
  watched = Room { ..ferry_room(), chaperone: Figure.parse(3, at(2, 2, :south), "^<v") }
  expect from_west.first_hazard(watched, 2) == :caught and offered(watched, entrance, 2) is none

  unwatched = Room { ..ferry_room(), chaperone: Figure.parse(3, at(2, 2, :south), "<^v") }
  expect offered(unwatched, entrance, 2) == from_west
}

// A plain model of an offer, which works only from where everyone stands after each beat.
type Spot = (Int, Int)

fn spot(figure: Figure, beat: Int, offset: Spot = (0, 0)) -> Spot {
  tile = figure.poses[beat % figure.beats].tile
  (tile.column + offset.0, tile.row + offset.1)
}

fn swept(from: Spot, to: Spot) -> List<Spot> {
  is_glide = (to.0 - from.0).abs() + (to.1 - from.1).abs() == 2
  if is_glide { [((from.0 + to.0) / 2, (from.1 + to.1) / 2), to] } else { [to] }
}

fn is_floor(place: Room, target: Spot) -> Bool {
  place.floor.rows.get(target.1) is some(row)
    and row.get(target.0) is some(ground)
    and ground != :pillar
}

fn is_watched(place: Room, target: Spot, beat: Int) -> Bool {
  chaperone = place.chaperone else return false
  facing = chaperone.poses[beat % 3].facing
  var looking = spot(chaperone, beat)
  loop {
    looking = (looking.0 + facing.across, looking.1 + facing.down)
    if not is_floor(place, looking) { return false }
    if place.couples.any(other => spot(other.figure, beat) == looking) { return false }
    if looking == target { return true }
  }
}

fn would_offer(place: Room, index: Size, guest: Spot, now: Int) -> Bool {
  var others = place.couples.map(other => other.figure)
  own = others.remove(index)
  if place.chaperone is some(chaperone) { others.push(chaperone) }

  offset = (guest.0 - spot(own, now).0, guest.1 - spot(own, now).1)
  if offset.0.abs() + offset.1.abs() != 1 { return false }

  for beat in now..now + own.beats {
    from = spot(own, beat, offset)
    for hers in swept(from, spot(own, beat + 1, offset)) {
      if not is_floor(place, hers) or is_watched(place, hers, beat + 1) { return false }
      for other in others {
        theirs = swept(spot(other, beat), spot(other, beat + 1))
        if theirs.has(hers) or (hers == spot(other, beat) and theirs.has(from)) { return false }
      }
    }
  }

  place.lead_at(index, now).is_gallant
}

test "offers match the model on every tile and beat of every ballroom" {
  for errand in programme.errands() {
    place = errand.ballroom.room
    for beat in 0..place.period() {
      for row, grounds in place.floor.rows {
        for column in 0..grounds.size {
          offers = List.filled_by(
            place.couples.size,
            index => would_offer(place, index, (column, row), beat),
          )
          expect offered(place, Tile { column, row }, beat)?.couple == offers.find(true)
        }
      }
    }
  }
}
