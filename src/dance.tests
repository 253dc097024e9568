import ./helpers {
  at, couple, danced, empty_room, ferry_room, random_room, tiles, uneven_bar, watched_room,
  wide_floor,
}
import ./model
import ./programme
import ./room { BarBeat }

test "each beat of the bar demands its own step, and the eighth is the first again" {
  room = empty_room(wide_floor, uneven_bar)
  expect danced(room, "e").pose == at(2, 0, :east)
  expect danced(room, "esw").pose == at(1, 1, :east)
  expect danced(room, "esws").pose == at(1, 1, :south)
  expect danced(room, "eswss").pose == at(1, 3, :south)
  expect danced(room, "eswssnee").pose == at(3, 2, :east)
  expect danced(room, "eswssnee").beat == 8
}

test "her first key spends the beat on which the band comes in, and beat 1 follows beat 7" {
  room = Room { ..empty_room(wide_floor, uneven_bar), first_beat: 6 }
  expect danced(room, "e").pose == at(1, 0, :east) and danced(room, "e").beat == 1
  expect danced(room, "es").pose == at(1, 0, :south)
  expect danced(room, "ess").pose == at(1, 2, :south)
}

test "she can't glide sideways or backward, turn about, or sit out a turn" {
  expect danced(
    empty_room(wide_floor, uneven_bar),
    each("s", "w", "esee", "esew"),
  ) fails :wrong_step
}

test "walls and pillars stop her, even in the middle of a glide" {
  expect danced(empty_room(each("..", ".#.", "..#"), uneven_bar), "e") fails :blocked
}

test "she can't cross the open floor alone" {
  expect danced(empty_room(each(".~.", "..~"), uneven_bar), "e") fails :unescorted
}

test "she has to stop on the goal, and not glide past it" {
  near = empty_room(".*.", uneven_bar)
  far = empty_room("..*", uneven_bar)
  expect danced(far, "e").has_arrived(far) and not danced(near, "e").has_arrived(near)
}

test "she collides with a couple where it's going, and not where it has been" {
  room = Room { ..empty_room(wide_floor), couples: [couple(at(1, 0, :north), "eswn")] }
  expect danced(room, "eesw").pose == at(1, 1, :east)
  expect danced(room, "ese") fails :collided(0)
}

test "a couple runs into her while she turns" {
  room = Room { ..empty_room(wide_floor, uneven_bar), couples: [couple(at(4, 0, :north), "eswn")] }
  expect danced(room, "eee").pose == at(4, 0, :east)
  expect danced(room, "eees") fails :collided(0)
}

test "a hand carries her over the open floor whatever is pressed, until its figure ends" {
  room = ferry_room()
  key = each("n", "e", "s", "w", "+")
  midway = danced(room, "sn+{key}{key}")
  expect midway.pose == at(4, 1, :east) and midway.held == Hand { couple: 0, side: :west }

  set_down = danced(room, "sn+{key}{key}{key}")
  expect set_down.pose == at(4, 0, :north) and set_down.held is none and set_down.has_arrived(room)
}

test "reaching for a hand that isn't offered breaks step" {
  expect danced(ferry_room(), each("+", "s+")) fails :no_hand
}

test "she can't deliver the note while she's carried past" {
  room = Room { ..empty_room(".~*~..\n.~*~.."), couples: ferry_room().couples }
  passing = danced(room, "sn++")
  expect passing.pose == at(2, 1, :east) and not passing.has_arrived(room)
}

test "the chaperone catches her on the beat that she looks her way" {
  expect danced(watched_room(wide_floor), each("ee", "sn", "seee")) fails :caught
  expect danced(watched_room(wide_floor), "sene").pose == at(2, 0, :east)
}

test "she can't glide through the chaperone, or through her gaze" {
  room = watched_room(wide_floor, uneven_bar)
  expect danced(Room { ..room, entrance: at(2, each(0, 1), :east) }, "e") fails :caught
}

// If the action takes a hand, this follows the ride to its end.
fn expect_beat_matches(room: Room, guest: Guest, action: Action) {
  expected = model.after(room, model.state_of(guest), action) catch broke {
    _ = guest.after(room, action) catch misstep {
      expect broke.missteps.has(misstep)
      return
    }

    panic("{action} should have broken step")
  }

  moved = guest.after(room, action)
  expect model.state_of(moved) == expected
  expect moved.has_arrived(room) == model.has_arrived(room, expected)
  if moved.held is not none {
    expect_beat_matches(room, moved, model.actions[moved.beat % 5])
  }
}

fn expect_beats_match(room: Room, beat: Size) {
  for tile in tiles(room) {
    for facing in Direction.all {
      guest = Guest { pose: Pose { tile, facing }, beat }
      for action in model.actions { expect_beat_matches(room, guest, action) }
    }
  }
}

test "every action matches the model, from every pose and beat of every ballroom" {
  room = Room { ..programme.errands()[each(0..7)].ballroom.room, first_beat: each(1..=7) }
  for beat in 0..room.period() { expect_beats_match(room, beat) }
}

test "every action matches the model in any room" (seed: u32, first_beat: BarBeat, from: u8) {
  room = Room { ..random_room(seed), first_beat }
  for beat in Int(from)..Int(from) + 14 { expect_beats_match(room, beat) }
}
