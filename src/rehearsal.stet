// Goes through a room without the guest, to see that it's fit to be danced in.
import ./figure { Figure }
import ./floor { Floor }
import ./room { Room }

pub type Flaw =
  | entrance_not_parquet
  | entrance_occupied
  | entrance_watched
  | no_such_exchange
  | dancer_blocked
  | dancers_collide

// Fails with the first flaw that it finds.
pub fn rehearse(room: Room) {
  if room.exchange is some(exchange)
      and (exchange.first == exchange.second
        or max(exchange.first, exchange.second) >= room.couples.size) {
    fail Flaw.no_such_exchange
  }

  entrance = room.entrance.tile
  if room.floor.ground(entrance) != :parquet { fail Flaw.entrance_not_parquet }

  dancers = room.dancers()
  if dancers.any(dancer => dancer.pose_at(0).tile == entrance) { fail Flaw.entrance_occupied }
  if room.gaze_at(0).has(entrance) { fail Flaw.entrance_watched }
  for index, dancer in dancers {
    if is_ever_blocked(dancer, room.floor) { fail Flaw.dancer_blocked }
    for other in 0..index {
      if ever_meet(dancer, dancers[other]) { fail Flaw.dancers_collide }
    }
  }
}

fn is_ever_blocked(dancer: Figure, floor: Floor) -> Bool {
  for beat in 0..dancer.beats {
    stride = dancer.next_stride(beat)
    if floor.is_solid(stride.through) or floor.is_solid(stride.to) { return true }
  }

  false
}

// Both are back at the start after the product of their beats, so nothing new happens later.
fn ever_meet(one: Figure, other: Figure) -> Bool {
  for beat in 0..one.beats * other.beats {
    if one.next_stride(beat).meets(other.next_stride(beat)) { return true }
  }

  false
}
