// The rules for one beat of the guest's crossing.
import ./hand { Hand }
import ./pose { Direction, Footwork, Move, Path, Pose, Spot, is_away }
import ./room { BarBeat, Misstep, Room }

// `beat` is the number of beats that she has spent.
pub type Guest { pub readonly pose: Pose, pub readonly beat: Size, pub readonly held: Hand? = none }

pub type Action = go(Direction) | take_hand

pub const all_actions: [Action; 5] = [:take_hand, :go(:north), :go(:east), :go(:south), :go(:west)]

pub fn Guest.new(room: Room) -> Guest {
  claim result.pose == room.entrance and result.beat == 0 and result.held is none

  Guest { pose: room.entrance, beat: 0 }
}

pub spec fn Guest.is_at_goal(self, room: Room) -> Bool {
  @held is none and room.floor.ground_at(@pose.tile.spot()) is :goal
}

pub fn Guest.has_arrived(self, room: Room) -> Bool {
  claim result == @is_at_goal(room)

  @held is none and room.floor.ground(@pose.tile) is :goal
}

// Her first key spends the beat on which the band comes in, and beat 1 follows beat 7.
spec fn Guest.demanded(self, room: Room) -> Footwork { room.bar[(room.first_beat - 1 + @beat) % 7] }

spec fn is_danced(footwork: Footwork, before: Pose, toward: Direction, after: Pose) -> Bool {
  match footwork {
    :glide => after.facing == before.facing and is_away(before.tile, before.facing, 2, after.tile)
    :step => after.facing == before.facing and is_away(before.tile, toward, 1, after.tile)
    :turn => after.tile == before.tile
      and after.facing == toward
      and (after.facing is :north | :south) == (before.facing is :east | :west)
  }
}

// The beat allows a move that way, and it would meet nothing and keep off the open floor.
spec fn Guest.may_go(self, room: Room, toward: Direction) -> Bool {
  facing = @pose.facing
  (is_allowed, distance) = match @demanded(room) {
    :glide => (toward == facing, 2)
    :step => (true, 1)
    :turn => ((toward is :north | :south) == (facing is :east | :west), 0)
  }

  path = Path { from: @pose.tile.spot(), to: @pose.tile.spot().away(toward, distance) }
  is_allowed and room.is_clear(path, @beat, none) and not room.floor.is_open_along(path)
}

// The action wouldn't break step.
pub spec fn Guest.may(self, room: Room, action: Action) -> Bool {
  if @held is not none { return true }
  match action {
    :go(toward) => @may_go(room, toward)
    :take_hand => any hand: Hand { hand.is_due(room, @pose.tile.spot(), @beat) }
  }
}

// She's beside the couple and faces as it does, and has let go if its figure has just ended.
spec fn Guest.was_carried_by(self, room: Room, held: Hand) -> Bool {
  couple = room.couples.get(held.couple) else return false
  held.is_at(room, @beat, @pose.tile.spot())
    and @pose.facing == couple.figure.facing_at(@beat)
    and @held == if @beat % couple.figure.beats == 0 { none } else { some(held) }
}

// `next` is what the action makes of her, one beat later.
pub spec fn Guest.becomes(self, room: Room, action: Action, next: Guest) -> Bool {
  if next.beat != @beat + 1 { return false }
  if @held is some(held) { return next.was_carried_by(room, held) }
  match action {
    :go(toward) => next.held is none and is_danced(@demanded(room), @pose, toward, next.pose)
    :take_hand => any hand: Hand {
      hand.is_first_due(room, @pose.tile.spot(), @beat) and next.was_carried_by(room, hand)
    }
  }
}

// An action can go only one way.
pub proof fn has_one_outcome(room: Room, guest: Guest, action: Action, one: Guest, other: Guest) {
  require guest.becomes(room, action, one), guest.becomes(room, action, other)
  claim one == other
}

// Wherever the band comes in, the same leads are with the same couples, the same spots are taken,
// watched or clear, and the same hands are due. Figures aren't told about the band at all.
pub proof fn dancers_ignore_the_band(room: Room, first_beat: BarBeat, beat: Int) {
  spec moved = Room { ..room, first_beat }
  claim every couple: Int { moved.lead_of(couple, beat) == room.lead_of(couple, beat) }
  claim every spot: Spot {
    moved.is_vacant(spot, beat, none) == room.is_vacant(spot, beat, none)
      and moved.is_watched(spot, beat) == room.is_watched(spot, beat)
  }

  claim every path: Path {
    moved.is_clear(path, beat, none) == room.is_clear(path, beat, none)
  }

  claim every hand: Hand {
    every spot: Spot {
      hand.is_due(moved, spot, beat) == hand.is_due(room, spot, beat)
    }
  }
}

// If she holds a hand, she's beside its couple, and the way is clear until its figure ends.
pub spec fn Guest.is_in_good_hands(self, room: Room) -> Bool {
  held = @held else return true
  if not held.is_at(room, @beat, @pose.tile.spot()) { return false }
  beats = room.couples[held.couple].figure.beats
  every later in @beat..@beat + beats - @beat % beats { held.is_clear(room, later) }
}

spec fn Guest.path_to(self, next: Guest) -> Path {
  Path { from: @pose.tile.spot(), to: next.pose.tile.spot() }
}

// She meets no wall, pillar, dancer or gaze, apart from a couple that she keeps beside.
pub spec fn Guest.has_clear_way_to(self, room: Room, next: Guest) -> Bool {
  path = @path_to(next)
  room.is_clear(path, @beat, none) or any hand: Hand {
    hand.is_at(room, @beat, path.from)
      and hand.is_at(room, @beat + 1, path.to)
      and room.is_clear(path, @beat, hand.couple)
  }
}

pub spec fn Guest.has_space(self, room: Room) -> Bool {
  room.is_vacant(@pose.tile.spot(), @beat, none)
}

pub fn Guest.offered_hand(self, room: Room) -> Hand? {
  // She's offered a hand exactly when she holds none and one is due.
  claim if result is some(offer) {
    @held is none and offer.is_first_due(room, @pose.tile.spot(), @beat)
  }

  claim if result is none and @held is none {
    every hand: Hand { not hand.is_due(room, @pose.tile.spot(), @beat) }
  }

  if @held is none { hand.offered(room, @pose.tile, @beat) } else { none }
}

// Returns the guest one beat later, or fails if she breaks step.
pub fn Guest.after(self, room: Room, action: Action) -> Guest {
  // Every legal action is accepted, and no other. It spends one beat on the move that's demanded,
  // or on being carried by the hand that she holds or takes, until its figure ends.
  claim succeeds == @may(room, action)
  claim if succeeds { @becomes(room, action, result) }

  // The rest name harms that must never come to her. They don't use `may` or `becomes`, so they'd
  // catch a mistake that's made both in those rules and in the code.
  spec carrier = @held else if action is :take_hand { @offered_hand(room) } else { none }

  // She never sets foot on the open floor alone.
  claim if succeeds and carrier is none { not room.floor.is_open_along(@path_to(result)) }

  // Nothing trips her on the way, whether she's carried or not.
  claim if succeeds and @is_in_good_hands(room) {
    room.is_clear(@path_to(result), @beat, carrier?.couple) and @has_clear_way_to(room, result)
  }

  // No beat leaves her in a wall, a pillar or a dancer.
  claim if succeeds and @is_in_good_hands(room) {
    result.is_in_good_hands(room) and result.has_space(room)
  }

  if @held is some(held) { return @carried(room, held) }
  match action {
    :go(toward) => @after_own_step(room, toward)
    :take_hand => @carried(room, @offered_hand(room) else fail Misstep.no_hand)
  }
}

pub fn Guest.can(self, room: Room, action: Action) -> Bool {
  claim result == @may(room, action)

  _ = @after(room, action) catch _ { return false }
  true
}

// This looks for no hazards, since the whole figure was clear when the hand was offered.
fn Guest.carried(self, room: Room, held: Hand) -> Guest {
  is_last_beat = room.couples[held.couple].figure.beats_left(@beat) == 1
  Guest {
    pose: held.pose_at(room, @beat + 1),
    beat: @beat + 1,
    held: if is_last_beat { none } else { held },
  }
}

// She glides only the way that she faces, and turns only by a quarter.
pub fn allows(footwork: Footwork, facing: Direction, toward: Direction) -> Bool {
  match footwork {
    :glide => toward == facing
    :step => true
    :turn => toward.across * facing.across + toward.down * facing.down == 0
  }
}

fn Guest.after_own_step(self, room: Room, toward: Direction) -> Guest {
  footwork = room.next_footwork(@beat)
  if not allows(footwork, @pose.facing, toward) { fail Misstep.wrong_step }

  stride = @pose.tile.stride(Move { footwork, toward })
  if room.hazard(stride, @beat) is some(misstep) { fail misstep }
  if room.floor.ground(stride.through) is :open_floor
      or room.floor.ground(stride.to) is :open_floor {
    fail Misstep.unescorted
  }

  facing = if footwork is :turn { toward } else { @pose.facing }
  Guest { pose: Pose { tile: stride.to, facing }, beat: @beat + 1 }
}
