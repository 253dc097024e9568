import ./dance { Guest }
import ./route { shortest }

fn rooms() -> List<Room> { errands().map(errand => errand.ballroom.room) }

fn route_length(room: Room) -> Int? { shortest(room, Guest.new(room)).map(route => route.size) }

fn figures(room: Room) -> List<Figure> {
  var all = room.couples.map(couple => couple.figure)
  if room.chaperone is some(chaperone) { all.push(chaperone) }
  all
}

// These lengths were first worked out by a separate model of the rules.
test "every room has a route of the length that it was designed for" {
  expect errands().map(errand => errand.ballroom.route.size) == [13, 23, 15, 21, 22, 28, 29]
}

test "the dancers never meet a wall, a pillar or each other, and none begins on the entrance" {
  for room in rooms() {
    dancers = figures(room)
    expect room.floor.ground(room.entrance.tile) == :parquet
    expect dancers.all(dancer => dancer.pose_at(0).tile != room.entrance.tile)

    for beat in 0..room.period() {
      for index, dancer in dancers {
        stride = dancer.next_stride(beat)
        expect not room.floor.is_solid(stride.through) and not room.floor.is_solid(stride.to)
        expect not dancers[..index].any(other => stride.meets(other.next_stride(beat)))
      }
    }
  }
}

test "everything in a room repeats after its period" {
  for room in rooms() {
    for beat in 0..room.period() {
      later = beat + room.period()
      expect room.next_footwork(later) == room.next_footwork(beat)
      expect figures(room).all(figure => figure.pose_at(later) == figure.pose_at(beat))
      for couple in 0..room.couples.size {
        expect room.lead_at(couple, later) == room.lead_at(couple, beat)
      }
    }
  }
}

test "what a room introduces matters to its route" {
  [_, gallery, oranges, _, cotillion, garden, grand] = rooms() else panic("there are seven rooms")
  expect route_length(Room { ..gallery, couples: [] }) == 17
  expect route_length(Room { ..oranges, couples: [] }) is none
  expect route_length(Room { ..cotillion, exchange: none }) is none
  expect route_length(Room { ..garden, chaperone: none }) == 18
  expect route_length(Room { ..grand, chaperone: none }) == 21
}
