import ./helpers { empty_room, ferry_room, random_room }
import ./model { Distances }
import ./programme

test "a crossing that takes just the limit is found, and a longer one isn't" {
  expect fewest_beats(ferry_room(), each(6, 40)) == 6
  expect fewest_beats(ferry_room(), each(0, 5)) is none
  expect fewest_beats(empty_room("..~*"), 40) is none
}

test "each of the seven rooms takes as many beats as its route" {
  for errand in programme.errands() {
    expect fewest_beats(errand.ballroom.room, 40) == errand.ballroom.route.size
  }
}

test "it agrees with the model in random rooms" {
  for seed in u32(0)..1000 {
    room = random_room(seed)
    if not model.is_orderly(room) { continue }

    fewest = Distances(room).from(model.state_of(Guest.new(room)))
    expect fewest_beats(room, fewest else 40) == fewest
  }
}
