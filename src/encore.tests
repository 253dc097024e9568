// There are only 999 encores, so these tests try every one.
import codec
import sha256
import ./floor { Ground }
import ./helpers
import ./model { Spot }
import ./pose { Direction, Footwork }

fn has_ground(room: Room, ground: Ground) -> Bool { room.floor.rows.any(row => row.has(ground)) }

// Whether the goal could be walked to, if there were no bar to keep and nobody in the way.
fn has_way_on_foot(room: Room) -> Bool {
  var seen = Set<Spot>()
  var waiting: List<Spot> = [(room.entrance.tile.column, room.entrance.tile.row)]
  while waiting.pop() is some(spot) {
    ground = model.ground(room, spot)
    if ground is :goal { return true }
    if ground is :parquet and seen.add(spot) {
      waiting.extend(Direction.all.map(direction => model.toward(spot, direction)))
    }
  }

  false
}

fn expect_fit_company(room: Room) {
  lengths = room.couples.map(couple => couple.figure.beats)
  expect lengths.size is 2 | 3
    and lengths.all(beats => 4 <= beats <= 10)
    and Set.of(lengths).size > 1

  names = room.couples.flat_map(couple => [couple.lead.name, couple.partner])
  expect Set.of(names).size == names.size

  // This pairs every lead with every partner, so it covers any change of partners.
  initials =
    room.couples.flat_map(his => room.couples.map(hers => (his.lead.name[0], hers.partner[0])))
  expect Set.of(initials).size == initials.size
}

fn expect_of_its_kind(number: Int, room: Room, best: Int) {
  is_third = number % 3 == 0
  expect (room.chaperone is not none) == is_third and (room.exchange is not none) == is_third
  if number % 3 == 1 {
    expect not has_ground(room, :open_floor)
    expect model.best_within(Room { ..room, couples: [] }, best - 1) is not none
  } else {
    expect has_ground(room, :open_floor) and not has_way_on_foot(room)
  }

  if room.exchange is some(pair) {
    expect room.couples[pair.first].lead.is_gallant != room.couples[pair.second].lead.is_gallant
    expect model.best_within(Room { ..room, chaperone: none }, best - 1) is not none
  }
}

test "every encore is of its kind, and its best crossing is the model's" {
  number = each(1..=999)
  errand = compose(number)
  (room, best) = (errand.ballroom.room, errand.ballroom.route.size)
  expect errand.title == "Encore {number}"
  expect Footwork.all.all(footwork => room.bar.has(footwork))
  expect model.is_orderly(room)
  expect 15 <= best <= 40 and model.best_within(room, 40) == best
  expect_fit_company(room)
  expect_of_its_kind(number, room, best)
}

// The entrance, goal, pillars and open floor, wherever they are and however they're mirrored.
fn outline(room: Room) -> List<(Int, Int, Int)> {
  features = helpers.tiles(room)
    .filter(tile => room.floor.ground(tile) != :parquet or tile == room.entrance.tile)
  mirrored = [(1, 1), (1, -1), (-1, 1), (-1, -1)].map(((across, down)) => {
    marks = features
      .map(tile => (across * tile.column, down * tile.row, Int(room.floor.ground(tile))))
      .sorted()
    marks.map(((column, row, ground)) => (column - marks[0].0, row - marks[0].1, ground))
  })

  mirrored.sorted()[0]
}

test "a mirrored and shifted floor has the same outline, and another floor doesn't" {
  room = helpers.empty_room("..#.\n.~.*")
  mirrored = Room { ..helpers.empty_room("*.~..\n.#...\n....."), entrance: helpers.at(3, 1, :west) }
  expect outline(mirrored) == outline(room)
  expect outline(helpers.empty_room(".#..\n.~.*")) != outline(room)
}

fn count_different<T: Key + Copy + Owned>(rooms: [Room], part: fn(Room) -> T) -> Int {
  Set.of(rooms.map(room => part(room))).size
}

fn fingerprint(rooms: [Room]) -> Text {
  var text = ""
  for room in rooms {
    text.add("{room.floor.rows} {room.entrance} {room.bar[..]}")
    for couple in room.couples { text.add("{couple.lead} {couple.partner}") }
    for dancer in room.dancers() { text.add("{dancer.poses}") }
    if room.exchange is some(pair) { text.add("{pair}") }
  }

  codec.hex(sha256.sha256(text))[..16]
}

// These share a test because composing them all takes a while.
test "no two rooms are alike, they vary, and they're the ones that players already know" {
  set_time_limit(5m)
  rooms = List.filled_by(999, index => compose(index + 1).ballroom.room)
  seven = programme.errands().map(errand => errand.ballroom.room)
  expect count_different(rooms + seven, outline) == 999 + 7

  expect count_different(rooms, room => (room.floor.rows.size, room.floor.rows[0].size)) >= 10
  expect count_different(rooms, room => room.entrance) >= 100
  expect count_different(
    rooms,
    room => helpers.tiles(room).filter(tile => room.floor.ground(tile) is :goal),
  ) >= 40
  expect count_different(rooms, room => room.bar) >= 400
  expect count_different(rooms, room => room.couples.map(couple => couple.figure.moves)) >= 990

  // If this changes, then some number no longer gives the room that players have swapped.
  expect fingerprint(rooms) == "05ecc4e323a8e40b"
}
