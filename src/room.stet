// A room, and all that happens in it whatever the guest does.
import ./floor { Floor }
import ./pose { Footwork, Pose, Stride }

pub const beats_per_bar = 7

pub data Room { floor: Floor, entrance: Pose, bar: [Footwork; beats_per_bar] }

// The ways in which the guest can break step.
pub type Misstep = wrong_step | blocked | unescorted

// In these methods, `beat` is the number of beats that the band has played so far.
pub fn Room.next_footwork(self, beat: Size) -> Footwork { @bar[beat % beats_per_bar] }

// Returns what would stop the guest if she made this stride on the next beat.
pub fn Room.hazard(self, stride: Stride) -> Misstep? {
  if @floor.is_solid(stride.through) or @floor.is_solid(stride.to) { return :blocked }
  none
}
