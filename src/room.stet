// A room, and all that happens in it whatever the guest does.
import ./figure { Figure }
import ./floor { Floor }
import ./pose { Footwork, Pose, Stride, Tile }

pub const beats_per_bar = 7

// The two dancers of a couple share one tile.
pub data Couple { lead: Text, partner: Text, figure: Figure }

pub data Room {
  floor: Floor,
  entrance: Pose,
  bar: [Footwork; beats_per_bar],
  couples: List<Couple> = [],
}

// The ways in which the guest can break step. A couple is named by its place in `couples`.
pub type Misstep = wrong_step | blocked | unescorted | collided(couple: Size)

// In these methods, `beat` is the number of beats that the band has played so far.
pub fn Room.next_footwork(self, beat: Size) -> Footwork { @bar[beat % beats_per_bar] }

// No wall, pillar or dancer is on the tile.
pub spec fn Room.is_vacant(self, tile: Tile, beat: Int) -> Bool {
  not @floor.is_solid(tile) and every couple in @couples { not couple.figure.is_on(tile, beat) }
}

// Returns what would stop the guest if she made this stride on the next beat.
pub fn Room.hazard(self, stride: Stride, beat: Size) -> Misstep? {
  claim if result is none { @is_vacant(stride.to, beat + 1) }

  if @floor.is_solid(stride.through) or @floor.is_solid(stride.to) { return :blocked }
  :collided(try @couples.find_where(couple => stride.meets(couple.figure.next_stride(beat))))
}
