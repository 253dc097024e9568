// One attempt at a ballroom, with the beats so far, so that they can be taken back.
import ./dance { Action, Guest }
import ./room { Misstep, Room }
import ./route { Ballroom, shortest }

// After a misstep, `guest` is still where she was before it, and the band waits.
pub type Crossing {
  pub readonly room: Room,
  pub readonly guest: Guest,
  pub readonly misstep: Misstep? = none,
  past: List<Guest> = [],
}
  claim stands_safely(@guest, @room)
  claim every earlier in @past { stands_safely(earlier, @room) }
  // The past holds her on every earlier beat, in order.
  claim @past.size == @guest.beat
  claim every index, earlier in @past { earlier.beat == index }

spec fn stands_safely(guest: Guest, room: Room) -> Bool {
  guest.is_in_good_hands(room)
    and guest.has_space(room)
    and not room.is_watched(guest.pose.tile.spot(), guest.beat)
}

pub spec fn Crossing.is_at_entrance(self) -> Bool {
  @guest.pose == @room.entrance and @guest.beat == 0 and @guest.held is none and @misstep is none
}

spec fn Crossing.awaits_key(self) -> Bool { @misstep is none and not @guest.is_at_goal(@room) }

// A legal action is danced, any other stops the dance where it was, and then keys do nothing.
pub spec fn Crossing.plays_to(self, action: Action, next: Crossing) -> Bool {
  if not @awaits_key() { return next == self }
  if next.room != @room { return false }
  if @guest.may(@room, action) {
    @guest.becomes(@room, action, next.guest)
      and next.misstep is none
      and next.past == @past + [@guest]
  } else {
    next.misstep is not none and next.guest == @guest and next.past == @past
  }
}

// A misstep is forgiven and she stays put, or else she's back where she was a beat ago.
pub spec fn Crossing.takes_back_to(self, next: Crossing) -> Bool {
  next.room == @room
    and next.misstep is none
    and if @misstep is none and @guest.beat > 0 {
      next.past + [next.guest] == @past
    } else {
      next.guest == @guest and next.past == @past
    }
}

// Taking back a key leaves everything just as it was before that key, whether or not it broke step.
pub proof fn taking_back_undoes_a_key(
  before: Crossing,
  action: Action,
  played: Crossing,
  undone: Crossing,
) {
  require before.awaits_key(), before.plays_to(action, played), played.takes_back_to(undone)
  claim undone == before
}

pub type Hint = play(action: Action, beats_to_go: Size) | take_back(beats: Size)

pub fn Crossing.new(ballroom: Ballroom) -> Crossing {
  claim result.room == ballroom.room and result.is_at_entrance()

  Crossing { room: ballroom.room, guest: Guest.new(ballroom.room) }
}

pub fn Crossing.is_delivered(self) -> Bool { @guest.has_arrived(@room) }

pub fn Crossing.is_dancing(self) -> Bool { @misstep is none and not @is_delivered() }

// No beat has been danced and she hasn't broken step, or all of that has been taken back.
pub fn Crossing.is_unstarted(self) -> Bool { @guest.beat == 0 and @misstep is none }

pub fn Crossing.play(edit self, action: Action) {
  claim (old self).plays_to(action, self)

  // Whatever the key, she goes through no wall, pillar, dancer or gaze.
  claim if @guest != old @guest { (old @guest).has_clear_way_to(@room, @guest) }

  if not @is_dancing() { return }
  moved = @guest.after(@room, action) catch misstep {
    @misstep = misstep
    return
  }

  @past.push(replace(edit @guest, moved))
}

// Takes back the last key, whether it was danced or broke step.
pub fn Crossing.take_back(edit self) {
  claim (old self).takes_back_to(self)

  if @misstep is not none {
    @misstep = none
  } else if @past.pop() is some(earlier) {
    @guest = earlier
  }
}

// Returns the next action of a shortest route, or else how far back the last route was.
pub fn Crossing.hint(self) -> Hint? {
  if not @is_dancing() { return none }
  if shortest(@room, @guest) is some(route) { return :play(route[0], route.size) }

  // Once she has no route she never has one again, so the beats that had one all come first.
  with_route = @past.partition_point(earlier => shortest(@room, earlier) is not none)
  :take_back(@past.size - with_route + 1)
}
