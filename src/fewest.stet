// Finds how few beats a room can be crossed in. This is the search that's proved: it follows every
// way that she can dance, and skips nothing, so no crossing is shorter than the one that it finds.
//
// It can't replace `shortest` in route.stet, since it gives no route, and needs a limit at which to
// give up. But that limit makes it quick in a room with no route, which suits composing encores.
import ./dance { Action, Guest, all_actions, has_one_outcome }
import ./room { Room }

spec fn can_become(room: Room, guest: Guest, next: Guest) -> Bool {
  opaque
  any action: Action {
    guest.may(room, action) and guest.becomes(room, action, next)
  }
}

// By the rules, there's a way for her to be on a goal after exactly that many more beats.
spec fn can_arrive_in(room: Room, guest: Guest, beats: Int) -> Bool {
  decreases max(beats, 0)

  if beats <= 0 { return guest.is_at_goal(room) }
  any next: Guest {
    can_become(room, guest, next) and can_arrive_in(room, next, beats - 1)
  }
}

spec fn one_can_arrive_in(room: Room, guests: Set<Guest>, beats: Int) -> Bool {
  any guest in guests { can_arrive_in(room, guest, beats) }
}

// The room can be crossed in that many beats, and in no fewer.
pub spec fn is_best_crossing(room: Room, beats: Int) -> Bool {
  can_arrive_in(room, Guest.new(room), beats)
    and every fewer in 0..beats { not can_arrive_in(room, Guest.new(room), fewer) }
}

// Returns none if the room can't be crossed in `limit` beats.
pub fn fewest_beats(room: Room, limit: Size) -> Size? {
  claim if result is some(best) { best <= limit and is_best_crossing(room, best) }
  claim if result is none {
    every beats in 0..=limit { not can_arrive_in(room, Guest.new(room), beats) }
  }

  // These are all the places and poses that she can be in after `beats`.
  var guests = Set.of([Guest.new(room)])
  for beats in 0..limit + 1 {
    invariant every fewer in 0..beats { not can_arrive_in(room, Guest.new(room), fewer) }
    invariant every total in beats..=limit {
      one_can_arrive_in(room, guests, total - beats) == can_arrive_in(room, Guest.new(room), total)
    }

    if guests.any(guest => guest.has_arrived(room)) { return beats }
    next = a_beat_later(room, guests)
    prove every total in beats + 1..=limit {
      one_can_arrive_in(room, next, total - beats - 1)
        == one_can_arrive_in(room, guests, total - beats)
    }

    guests = next
  }

  none
}

fn a_beat_later(room: Room, guests: Set<Guest>) -> Set<Guest> {
  claim every next: Guest {
    result.has(next) == any guest in guests { can_become(room, guest, next) }
  }

  var all = Set<Guest>()
  for guest in guests { all.extend(outcomes(room, guest)) }
  all
}

fn outcomes(room: Room, guest: Guest) -> List<Guest> {
  claim every next: Guest { result.has(next) == can_become(room, guest, next) }

  all_actions.filter_map(action => outcome(room, guest, action))
}

fn outcome(room: Room, guest: Guest, action: Action) -> Guest? {
  claim every next: Guest {
    (result == next) == (guest.may(room, action) and guest.becomes(room, action, next))
  }

  moved = guest.after(room, action) catch _ { return none }

  // The rules allow no outcome but this one, so the search misses none.
  prove every next: Guest {
    if guest.becomes(room, action, next) { next == moved }
  } by {
    has_one_outcome(room, guest, action, moved, next)
  }

  moved
}
