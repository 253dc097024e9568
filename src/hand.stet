// When a dancer offers a hand, and where it carries the guest.
import ./pose { Direction, Path, Pose, Spot, Stride, Tile }
import ./room { Misstep, Room }

// She keeps to one side of the couple, such as its north, and makes every move that it makes.
pub data Hand { couple: Size, side: Direction }

// Where she is on that beat if she holds this hand.
pub spec fn Hand.is_at(self, room: Room, beat: Int, spot: Spot) -> Bool {
  room.couples.get(@couple) is some(couple) and spot == couple.figure.spot_at(beat).away(@side, 1)
}

// Whoever holds this hand meets no wall, pillar, other dancer or gaze on the next beat.
pub spec fn Hand.is_clear(self, room: Room, beat: Int) -> Bool {
  couple = room.couples.get(@couple) else return false
  theirs = couple.figure.next_path(beat)
  hers = Path { from: theirs.from.away(@side, 1), to: theirs.to.away(@side, 1) }
  room.is_clear(hers, beat, @couple)
}

pub spec fn Hand.has_clear_figure(self, room: Room, beat: Int) -> Bool {
  couple = room.couples.get(@couple) else return false
  every later in beat..beat + couple.figure.beats { @is_clear(room, later) }
}

// She's beside a gallant lead, and his next whole figure is clear for her.
pub spec fn Hand.is_due(self, room: Room, spot: Spot, beat: Int) -> Bool {
  @is_at(room, beat, spot)
    and room.lead_of(@couple, beat) is some(lead)
    and lead.is_gallant
    and @has_clear_figure(room, beat)
}

// If two hands are due, it's the couple that is listed first that offers.
pub spec fn Hand.is_first_due(self, room: Room, spot: Spot, beat: Int) -> Bool {
  @is_due(room, spot, beat) and every other: Hand {
    if other.is_due(room, spot, beat) { @couple <= other.couple }
  }
}

pub fn Hand.pose_at(self, room: Room, beat: Int) -> Pose {
  claim @is_at(room, beat, result.tile.spot())
  claim result.facing == room.couples[@couple].figure.facing_at(beat)

  theirs = room.couples[@couple].figure.pose_at(beat)
  Pose { tile: theirs.tile.shifted(@side), facing: theirs.facing }
}

// Returns where she's set down, which is beside the figure's starting pose.
pub fn Hand.last_tile(self, room: Room) -> Tile {
  // That's where she is whenever its figure ends.
  claim every beat: Size {
    if beat % room.couples[@couple].figure.beats == 0 { @is_at(room, beat, result.spot()) }
  }

  @pose_at(room, 0).tile
}

fn Hand.next_stride(self, room: Room, beat: Int) -> Stride {
  room.couples[@couple].figure.next_stride(beat).shifted(@side)
}

fn Hand.next_hazard(self, room: Room, beat: Int) -> Misstep? {
  claim (result is none) == @is_clear(room, beat)

  room.hazard(@next_stride(room, beat), beat, escort: @couple)
}

// Returns the first thing that she would meet in one whole round of the figure.
pub fn Hand.first_hazard(self, room: Room, beat: Int) -> Misstep? {
  claim (result is none) == @has_clear_figure(room, beat)

  for later in beat..beat + room.couples[@couple].figure.beats {
    if @next_hazard(room, later) is some(hazard) { return hazard }
  }

  none
}

// Returns the hand of each couple that's next to the tile, whether or not it's offered.
pub fn within_reach(room: Room, tile: Tile, beat: Int) -> List<Hand> {
  claim every hand: Hand { result.has(hand) == hand.is_at(room, beat, tile.spot()) }
  claim every later, hand in result {
    every earlier in 0..later { result[earlier].couple <= hand.couple }
  }

  var hands = List<Hand>()
  for couple in 0..room.couples.size {
    for side in Direction.all {
      hand = Hand { couple, side }
      if hand.pose_at(room, beat).tile == tile { hands.push(hand) }
    }
  }

  hands
}

pub fn offered(room: Room, tile: Tile, beat: Int) -> Hand? {
  // A hand is offered only when the next whole figure is clear, and one always is if it's due.
  claim if result is some(hand) { hand.is_first_due(room, tile.spot(), beat) }
  claim if result is none {
    every hand: Hand { not hand.is_due(room, tile.spot(), beat) }
  }

  for hand in within_reach(room, tile, beat) {
    if room.lead_at(hand.couple, beat).is_gallant and hand.first_hazard(room, beat) is none {
      return hand
    }
  }

  none
}
