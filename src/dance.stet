// The rules for one beat of the guest's crossing.
import ./pose { Direction, Footwork, Move, Pose, is_away }
import ./room { Misstep, Room }

// `beat` is the number of beats that she has spent.
pub type Guest { pub readonly pose: Pose, pub readonly beat: Size }

pub type Action = go(Direction)

pub fn Guest.new(room: Room) -> Guest { Guest { pose: room.entrance, beat: 0 } }

pub fn Guest.has_arrived(self, room: Room) -> Bool { room.floor.ground(@pose.tile) is :goal }

spec fn is_danced(footwork: Footwork, before: Pose, toward: Direction, after: Pose) -> Bool {
  match footwork {
    :glide => after.facing == before.facing and is_away(before.tile, before.facing, 2, after.tile)
    :step => after.facing == before.facing and is_away(before.tile, toward, 1, after.tile)
    :turn => after.tile == before.tile
      and after.facing == toward
      and (after.facing is :north | :south) == (before.facing is :east | :west)
  }
}

// Returns the guest one beat later, or fails if she breaks step.
pub fn Guest.after(self, room: Room, action: Action) -> Guest {
  claim if succeeds { result.beat == @beat + 1 }
  claim if succeeds and action is :go(toward) {
    is_danced(room.bar[@beat % 7], @pose, toward, result.pose)
  }

  claim if succeeds { room.is_vacant(result.pose.tile, result.beat) }

  match action {
    :go(toward) => @after_own_step(room, toward)
  }
}

// She glides only the way that she faces, and turns only by a quarter.
pub fn allows(footwork: Footwork, facing: Direction, toward: Direction) -> Bool {
  match footwork {
    :glide => toward == facing
    :step => true
    :turn => toward.across * facing.across + toward.down * facing.down == 0
  }
}

fn Guest.after_own_step(self, room: Room, toward: Direction) -> Guest {
  footwork = room.next_footwork(@beat)
  if not allows(footwork, @pose.facing, toward) { fail Misstep.wrong_step }

  stride = @pose.tile.stride(Move { footwork, toward })
  if room.hazard(stride, @beat) is some(misstep) { fail misstep }
  if room.floor.ground(stride.through) is :open_floor
      or room.floor.ground(stride.to) is :open_floor {
    fail Misstep.unescorted
  }

  facing = if footwork is :turn { toward } else { @pose.facing }
  Guest { pose: Pose { tile: stride.to, facing }, beat: @beat + 1 }
}
