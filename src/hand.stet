// When a dancer offers a hand, and where it carries the guest.
import ./pose { Direction, Pose, Stride, Tile }
import ./room { Misstep, Room }

// She keeps to one side of the couple, such as its north, and makes every move that it makes.
pub data Hand { couple: Size, side: Direction }

pub fn Hand.pose_at(self, room: Room, beat: Int) -> Pose {
  claim result.tile.spot() == room.couples[@couple].figure.spot_at(beat).away(@side, 1)

  theirs = room.couples[@couple].figure.pose_at(beat)
  Pose { tile: theirs.tile.shifted(@side), facing: theirs.facing }
}

// Returns where she's set down, which is beside the figure's starting pose.
pub fn Hand.last_tile(self, room: Room) -> Tile { @pose_at(room, 0).tile }

fn Hand.next_stride(self, room: Room, beat: Int) -> Stride {
  room.couples[@couple].figure.next_stride(beat).shifted(@side)
}

pub spec fn Hand.has_space(self, room: Room, beat: Int) -> Bool {
  couple = room.couples.get(@couple) else return false
  room.is_vacant(couple.figure.spot_at(beat).away(@side, 1), beat, none)
}

fn Hand.next_hazard(self, room: Room, beat: Int) -> Misstep? {
  claim if result is none { @has_space(room, beat + 1) }

  room.hazard(@next_stride(room, beat), beat, escort: @couple)
}

// Returns the first thing that she would meet in one whole round of the figure.
pub fn Hand.first_hazard(self, room: Room, beat: Int) -> Misstep? {
  claim (result is none) == every later in beat..beat + room.couples[@couple].figure.beats {
    @next_hazard(room, later) is none
  }

  claim if result is none {
    every later in beat..beat + room.couples[@couple].figure.beats { @has_space(room, later + 1) }
  }

  for later in beat..beat + room.couples[@couple].figure.beats {
    if @next_hazard(room, later) is some(hazard) { return hazard }
  }

  none
}

// Returns the hand of each couple that's next to the tile, whether or not it's offered.
pub fn within_reach(room: Room, tile: Tile, beat: Int) -> List<Hand> {
  claim every hand in result {
    hand.couple < room.couples.size and hand.pose_at(room, beat).tile == tile
  }

  var hands = List<Hand>()
  for couple in 0..room.couples.size {
    for side in Direction.all {
      hand = Hand { couple, side }
      if hand.pose_at(room, beat).tile == tile { hands.push(hand) }
    }
  }

  hands
}

pub fn offered(room: Room, tile: Tile, beat: Int) -> Hand? {
  claim if result is some(hand) {
    hand.couple < room.couples.size and hand.pose_at(room, beat).tile == tile
  }

  // A hand is offered only when the next whole figure is clear.
  claim if result is some(hand) { hand.first_hazard(room, beat) is none }
  claim if result is some(hand) {
    every later in beat..beat + room.couples[hand.couple].figure.beats {
      hand.has_space(room, later + 1)
    }
  }

  for hand in within_reach(room, tile, beat) {
    if room.lead_at(hand.couple, beat).is_gallant and hand.first_hazard(room, beat) is none {
      return hand
    }
  }

  none
}
