// One attempt at a ballroom, with the beats so far, so that they can be taken back.
import ./dance { Action, Guest }
import ./room { Misstep, Room }
import ./route { Ballroom, shortest }

// After a misstep, `guest` is still where she was before it, and the band waits.
pub type Crossing {
  pub readonly room: Room,
  pub readonly guest: Guest,
  pub readonly misstep: Misstep? = none,
  past: List<Guest> = [],
}
  claim stands_safely(@guest, @room)
  claim every earlier in @past { stands_safely(earlier, @room) }

spec fn stands_safely(guest: Guest, room: Room) -> Bool {
  guest.is_in_good_hands(room) and (guest.beat == 0 or guest.has_space(room))
}

pub type Hint = play(action: Action, beats_to_go: Size) | take_back(beats: Size)

pub fn Crossing.new(ballroom: Ballroom) -> Crossing {
  Crossing { room: ballroom.room, guest: Guest.new(ballroom.room) }
}

pub fn Crossing.is_delivered(self) -> Bool { @guest.has_arrived(@room) }

pub fn Crossing.is_dancing(self) -> Bool { @misstep is none and not @is_delivered() }

pub fn Crossing.play(edit self, action: Action) {
  // A key spends exactly one beat, unless it breaks step or the dance is over.
  claim if (old self).is_dancing() and @misstep is none {
    @guest.beat == old @guest.beat + 1
  } else {
    @guest == old @guest
  }

  if not @is_dancing() { return }
  moved = @guest.after(@room, action) catch misstep {
    @misstep = misstep
    return
  }

  @past.push(replace(edit @guest, moved))
}

// Takes back the last key, whether it was danced or broke step.
pub fn Crossing.take_back(edit self) {
  if @misstep is not none {
    @misstep = none
  } else if @past.pop() is some(earlier) {
    @guest = earlier
  }
}

// Returns the next action of a shortest route, or else how far back the last route was.
pub fn Crossing.hint(self) -> Hint? {
  if not @is_dancing() { return none }
  if shortest(@room, @guest) is some(route) { return :play(route[0], route.size) }

  // Once she has no route she never has one again, so the beats that had one all come first.
  with_route = @past.partition_point(earlier => shortest(@room, earlier) is not none)
  :take_back(@past.size - with_route + 1)
}
