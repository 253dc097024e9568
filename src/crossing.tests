import ./helpers { actions, empty_room, ferry_room, uneven_bar }
import ./programme

fn played(room: Room, letters: Str) -> Crossing {
  var crossing = Crossing.new(Ballroom.new(room))
  for action in actions(letters) { crossing.play(action) }
  crossing
}

test "a misstep stops the dance until it's taken back" {
  var crossing = played(empty_room("...*"), "enee")
  expect crossing.misstep == :blocked and crossing.guest.beat == 1 and crossing.hint() is none

  crossing.take_back()
  expect crossing.is_dancing() and crossing.guest.beat == 1
}

test "keys do nothing once the note is delivered" {
  crossing = played(empty_room(".*."), "een")
  expect crossing.is_delivered() and crossing.guest.beat == 1 and crossing.misstep is none
}

test "taking back a beat restores the one before, even in the middle of a ride" {
  route = "sn++++"
  beats = each(1..=6)
  var crossing = played(ferry_room(), route[..beats])
  crossing.take_back()
  expect crossing == played(ferry_room(), route[..beats - 1])
}

test "there's nothing to take back at the entrance" {
  var crossing = played(ferry_room(), "")
  crossing.take_back()
  expect crossing == played(ferry_room(), "")
}

test "following the hints crosses every room in its fewest beats" {
  for errand in programme.errands() {
    var crossing = Crossing.new(errand.ballroom)
    while crossing.hint() is some(:play(action, beats_to_go)) {
      expect crossing.guest.beat + beats_to_go == errand.ballroom.route.size
      crossing.play(action)
    }

    expect crossing.is_delivered()
  }
}

test "at a dead end, the hint says how many beats to take back" {
  corridor = empty_room("....*", uneven_bar)
  expect played(corridor, "e").hint() == :play(:go(:east), 2)
  expect played(corridor, each("ew", "eew")).hint() == :take_back(1)
  expect played(corridor, "eww").hint() == :take_back(2)
}
