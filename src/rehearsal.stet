// Goes through a room without the guest, to see that it's fit to be danced in.
import ./figure { Figure }
import ./floor { Floor }
import ./room { Room }
import ./rounds { same_place }

pub type Flaw =
  | entrance_not_parquet
  | entrance_occupied
  | entrance_watched
  | no_such_exchange
  | dancer_blocked
  | dancers_collide

spec fn keeps_to_floor(dancer: Figure, floor: Floor) -> Bool {
  opaque
  every beat: Size { floor.has_space_along(dancer.next_path(beat)) }
}

spec fn keep_apart(one: Figure, other: Figure) -> Bool {
  opaque
  every beat: Size { not one.next_path(beat).collides_with(other.next_path(beat)) }
}

// However long the band plays, no dancer meets a wall, a pillar or another dancer.
pub spec fn has_orderly_dancers(room: Room) -> Bool {
  (every index, couple in room.couples {
    keeps_to_floor(couple.figure, room.floor)
      and every other in 0..index { keep_apart(couple.figure, room.couples[other].figure) }
  })
    and if room.chaperone is some(chaperone) {
      keeps_to_floor(chaperone, room.floor)
        and every couple in room.couples { keep_apart(chaperone, couple.figure) }
    }
}

pub spec fn has_safe_entrance(room: Room) -> Bool {
  entrance = room.entrance.tile.spot()
  room.floor.ground_at(entrance) is :parquet
    and room.is_vacant(entrance, 0, none)
    and not room.is_watched(entrance, 0)
}

// Fails with the first flaw that it finds.
pub fn rehearse(room: Room) {
  claim if succeeds { has_safe_entrance(room) }
  claim if succeeds { has_orderly_dancers(room) }

  if room.exchange is some(exchange)
      and (exchange.first == exchange.second
        or max(exchange.first, exchange.second) >= room.couples.size) {
    fail Flaw.no_such_exchange
  }

  entrance = room.entrance.tile
  if room.floor.ground(entrance) != :parquet { fail Flaw.entrance_not_parquet }

  dancers = room.dancers()
  if dancers.any(dancer => dancer.pose_at(0).tile == entrance) { fail Flaw.entrance_occupied }
  if room.gaze_at(0).has(entrance) { fail Flaw.entrance_watched }
  for index, dancer in dancers {
    invariant every i in 0..index { keeps_to_floor(dancers[i], room.floor) }
    invariant every i in 0..index {
      every j in 0..i { keep_apart(dancers[i], dancers[j]) }
    }

    if is_ever_blocked(dancer, room.floor) { fail Flaw.dancer_blocked }
    for other in 0..index {
      invariant every j in 0..other { keep_apart(dancer, dancers[j]) }

      if ever_meet(dancer, dancers[other]) { fail Flaw.dancers_collide }
    }
  }
}

fn is_ever_blocked(dancer: Figure, floor: Floor) -> Bool {
  claim if not result { keeps_to_floor(dancer, floor) }

  for beat in 0..dancer.beats {
    stride = dancer.next_stride(beat)
    if floor.is_solid(stride.through) or floor.is_solid(stride.to) { return true }
  }

  prove every beat: Size { floor.has_space_along(dancer.next_path(beat)) } by {
    repeats(dancer, beat, dancer.beats)
  }

  false
}

// Both are back at the start after the product of their beats, so nothing new happens later.
fn ever_meet(one: Figure, other: Figure) -> Bool {
  claim if not result { keep_apart(one, other) }

  cycle = one.beats * other.beats
  for beat in 0..cycle {
    if one.next_stride(beat).meets(other.next_stride(beat)) { return true }
  }

  prove every beat: Size { not one.next_path(beat).collides_with(other.next_path(beat)) } by {
    repeats(one, beat, cycle)
    repeats(other, beat, cycle)
  }

  false
}

proof fn repeats(dancer: Figure, beat: Int, cycle: Int) {
  require beat >= 0, cycle > 0, cycle % dancer.beats == 0
  claim dancer.next_path(beat) == dancer.next_path(beat % cycle)

  same_place(beat, cycle, dancer.beats)
}
