import random
import ./helpers { actions, empty_room, ferry_room, random_room, uneven_bar }
import ./model { Distances }
import ./programme
import ./route { NoRoute }

fn played(room: Room, letters: Str) -> Crossing {
  var crossing = Crossing.new(Ballroom.new(room))
  for action in actions(letters) { crossing.play(action) }
  crossing
}

test "a misstep stops the dance until it's taken back" {
  var crossing = played(empty_room("...*"), "enee")
  expect crossing.misstep == :blocked and crossing.guest.beat == 1 and crossing.hint() is none

  crossing.take_back()
  expect crossing.is_dancing() and crossing.guest.beat == 1
}

test "keys do nothing once the note is delivered" {
  crossing = played(empty_room(".*."), "een")
  expect crossing.is_delivered() and crossing.guest.beat == 1 and crossing.misstep is none
}

test "taking back a beat restores the one before, even in the middle of a ride" {
  route = "sn++++"
  beats = each(1..=6)
  var crossing = played(ferry_room(), route[..beats])
  crossing.take_back()
  expect crossing == played(ferry_room(), route[..beats - 1])
}

test "there's nothing to take back at the entrance" {
  var crossing = played(ferry_room(), "")
  crossing.take_back()
  expect crossing == played(ferry_room(), "")
}

test "following the hints crosses every room in its fewest beats" {
  for errand in programme.errands() {
    var crossing = Crossing.new(errand.ballroom)
    while crossing.hint() is some(:play(action, beats_to_go)) {
      expect crossing.guest.beat + beats_to_go == errand.ballroom.route.size
      crossing.play(action)
    }

    expect crossing.is_delivered()
  }
}

test "at a dead end, the hint says how many beats to take back" {
  corridor = empty_room("....*", uneven_bar)
  expect played(corridor, "e").hint() == :play(:go(:east), 2)
  expect played(corridor, each("ew", "eew")).hint() == :take_back(1)
  expect played(corridor, "eww").hint() == :take_back(2)
}

fn beats_to_go(crossing: Crossing, distances: Distances) -> Int? {
  distances.from(model.state_of(crossing.guest))
}

// Does as the hint says, and expects that to be the least that she can do.
fn expect_best_hint(crossing: Crossing, distances: Distances) {
  var obeying = copy crossing
  match crossing.hint() else panic("there's no hint") {
    :play(action, beats) => {
      obeying.play(action)
      expect beats_to_go(crossing, distances) == beats
      expect beats_to_go(obeying, distances) == beats - 1
    }
    :take_back(beats) => {
      for _ in 0..beats {
        expect beats_to_go(obeying, distances) is none
        obeying.take_back()
      }

      expect beats_to_go(obeying, distances) is not none
    }
  }
}

// Dances at random without breaking step, and checks each hint. Returns them with their beats.
fn wander(take start: Crossing, distances: Distances, seed: Int) -> List<(Int, Hint)> {
  var crossing = start, rng = random.new(seed), hints = List<(Int, Hint)>()
  while hints.size < 20 and crossing.hint() is some(hint) {
    expect_best_hint(crossing, distances)
    hints.push((crossing.guest.beat, hint))
    (action, _) =
      rng.choice(model.choices(crossing.room, model.state_of(crossing.guest))) else break
    crossing.play(action)
  }

  hints
}

test "hints are the best there are, on detours from every beat of every room's route" {
  set_time_limit(120s)
  ballroom = programme.errands()[each(0..7)].ballroom
  distances = Distances(ballroom.room)
  var crossing = Crossing.new(ballroom), hints = List<(Int, Hint)>()
  for action in ballroom.route {
    for seed in 0..8 {
      hints.append(wander(crossing, distances, 8 * crossing.guest.beat + seed))
    }

    crossing.play(action)
  }

  // The detours have to include ones that cost beats, and ones that go on into a dead end. Two of
  // the rooms have no dead end that's more than two beats deep.
  expect hints.any(((spent, hint)) => hint is :play(_, left) and spent + left > ballroom.route.size)
  expect hints.any(((_, hint)) => hint is :take_back(beats) and beats >= 2)
}

test "hints are the best there are when the band comes in on another beat" {
  room = Room { ..programme.errands()[each(0..7)].ballroom.room, first_beat: each(2..=7) }
  distances = Distances(room)
  if distances.from(model.state_of(Guest.new(room))) is none {
    expect Ballroom.new(room) fails NoRoute {}
    return
  }

  ballroom = Ballroom.new(room)
  var crossing = Crossing.new(ballroom)
  for action in ballroom.route {
    _ = wander(crossing, distances, crossing.guest.beat)
    crossing.play(action)
  }
}

test "an orderly room is refused only if it has no route, and its hints are the best there are" {
  for seed in u32(0)..1000 {
    room = random_room(seed)
    if not model.is_orderly(room) { continue }

    distances = Distances(room)
    if distances.from(model.state_of(Guest.new(room))) is some(fewest) {
      ballroom = Ballroom.new(room)
      expect ballroom.route.size == fewest
      _ = wander(Crossing.new(ballroom), distances, seed)
    } else {
      expect Ballroom.new(room) fails NoRoute {}
    }
  }
}
