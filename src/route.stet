// Finds a way across a room, and checks each room for one before it's offered.
import ./dance { Action, Guest, all_actions }
import ./fewest { fewest_beats, is_best_crossing }
import ./hand { Hand }
import ./pose { Pose }
import ./rehearsal { has_orderly_dancers, has_safe_entrance, rehearse }
import ./room { Room }

// A room that passed its rehearsal, with a shortest route. The game can be played in nothing else.
pub type Ballroom { pub readonly room: Room, pub readonly route: List<Action> }
  claim has_safe_entrance(@room) and has_orderly_dancers(@room)
  // The route can be danced by the rules, and no crossing is shorter.
  claim leads_across(@room, Guest.new(@room), @route)
  claim is_best_crossing(@room, @route.size)

// By the rules, she can dance the whole route, and it's over just as she arrives.
spec fn leads_across(room: Room, guest: Guest, route: [Action]) -> Bool {
  if route.is_empty() { return guest.is_at_goal(room) }
  not guest.is_at_goal(room) and guest.may(room, route[0]) and any next: Guest {
    guest.becomes(room, route[0], next) and leads_across(room, next, route[1..])
  }
}

pub data NoRoute {}

pub fn Ballroom.new(take room: Room) -> Ballroom {
  claim if succeeds { result.room == room }

  rehearse(room)
  route = shortest(room, Guest.new(room)) else fail NoRoute {}

  // `shortest` isn't proved, so its answer is checked by two functions that are, and the claims on
  // a Ballroom rest on those. If either objects, the fault is in `shortest` and not in the room, so
  // this panics rather than refuse a room that can be crossed, or show a best that's wrong.
  if not crosses(room, route) { panic("the search found a route that can't be danced") }
  if fewest_beats(room, route.size) != route.size { panic("the two searches disagree") }
  Ballroom { room, route }
}

// Dances the route from the entrance, by the same rules as the player, whose crossing is over as
// soon as she arrives.
pub fn crosses(room: Room, route: [Action]) -> Bool {
  claim if result { leads_across(room, Guest.new(room), route) }

  var guest = Guest.new(room)
  for at, action in route {
    invariant if leads_across(room, guest, route[at..]) {
      leads_across(room, Guest.new(room), route)
    }

    if guest.has_arrived(room) { return false }
    guest = guest.after(room, action) catch _ { return false }
  }

  guest.has_arrived(room)
}

// `came_by` is the place of the visit before this one, and the action that led from it.
type Visit { guest: Guest, came_by: (Size, Action)? }

// Searches breadth first. The whole room repeats after its period, so a guest who is back in the
// same pose a period later has gained nothing. That's what ends the search if there's no route.
// Unlike `fewest_beats`, it starts anywhere, as a hint does, and gives the route. It's only tested.
pub fn shortest(room: Room, start: Guest) -> List<Action>? {
  period = room.period()
  var visits: List<Visit> = [Visit { guest: start, came_by: none }]
  var seen = Set<(Int, Pose, Hand?)>()
  var next: Size = 0
  while next < visits.size {
    guest = visits[next].guest
    if guest.has_arrived(room) { return route_to(visits, next) }

    for action in all_actions {
      moved = guest.after(room, action) catch _ { continue }
      if seen.add((moved.beat % period, moved.pose, moved.held)) {
        visits.push(Visit { guest: moved, came_by: (next, action) })
      }
    }

    next += 1
  }

  none
}

fn route_to(visits: [Visit], last: Size) -> List<Action> {
  var route = List<Action>(), at = last
  while visits[at].came_by is some((previous, action)) {
    route.push(action)
    at = previous
  }

  route.reverse()
  route
}
