// A slow, plain model of the rules. It reads a room's plan and the poses of its figures, and calls
// none of the game's functions, so that a slip in one of them can't be in both.
import ./dance { Action, Guest }
import ./figure { Figure }
import ./floor { Ground }
import ./pose { Direction, Footwork }
import ./room { Lead, Misstep, Room }

// A column and a row.
pub type Spot = (Int, Int)

pub fn toward(from: Spot, direction: Direction) -> Spot {
  match direction {
    :north => (from.0, from.1 - 1)
    :east => (from.0 + 1, from.1)
    :south => (from.0, from.1 + 1)
    :west => (from.0 - 1, from.1)
  }
}

pub fn spot(figure: Figure, beat: Int) -> Spot {
  tile = figure.poses[beat % figure.beats].tile
  (tile.column, tile.row)
}

fn swept(from: Spot, to: Spot) -> List<Spot> {
  is_glide = (to.0 - from.0).abs() + (to.1 - from.1).abs() == 2
  if is_glide { [((from.0 + to.0) / 2, (from.1 + to.1) / 2), to] } else { [to] }
}

pub fn ground(place: Room, target: Spot) -> Ground {
  row = place.floor.rows.get(target.1) else return :wall
  row.get(target.0) else :wall
}

fn is_floor(place: Room, target: Spot) -> Bool {
  ground(place, target) is :parquet | :open_floor | :goal
}

pub fn is_watched(place: Room, target: Spot, beat: Int) -> Bool {
  chaperone = place.chaperone else return false
  var looking = spot(chaperone, beat)
  loop {
    looking = toward(looking, chaperone.poses[beat % 3].facing)
    if not is_floor(place, looking) { return false }
    if place.couples.any(other => spot(other.figure, beat) == looking) { return false }
    if looking == target { return true }
  }
}

fn runs_into(from: Spot, to: Spot, other: Figure, beat: Int) -> Bool {
  theirs = swept(spot(other, beat), spot(other, beat + 1))
  swept(from, to).any(hers => theirs.has(hers) or (hers == spot(other, beat) and theirs.has(from)))
}

// Returns everything that's in her way on the next beat, and not just the first thing.
fn hazards(place: Room, from: Spot, to: Spot, beat: Int, escort: Size? = none) -> List<Misstep> {
  var found = List<Misstep>()
  for hers in swept(from, to) {
    if not is_floor(place, hers) { found.push(:blocked) }
    if is_watched(place, hers, beat + 1) { found.push(:caught) }
  }

  for index, other in place.couples {
    if escort != index and runs_into(from, to, other.figure, beat) { found.push(:collided(index)) }
  }

  if place.chaperone is some(chaperone) and runs_into(from, to, chaperone, beat) {
    found.push(:caught)
  }

  found
}

// Whether the guest has a safe place to come in, and the dancers never get in each other's way.
pub fn is_orderly(place: Room) -> Bool {
  var figures = place.couples.map(couple => couple.figure)
  if place.chaperone is some(chaperone) { figures.push(chaperone) }

  for beat in 0..cycle(place) {
    for index, figure in figures {
      (from, to) = (spot(figure, beat), spot(figure, beat + 1))
      if not swept(from, to).all(theirs => is_floor(place, theirs)) { return false }
      if figures[..index].any(other => runs_into(from, to, other, beat)) { return false }
    }
  }

  entrance = (place.entrance.tile.column, place.entrance.tile.row)
  ground(place, entrance) is :parquet
    and not is_watched(place, entrance, 0)
    and figures.all(figure => spot(figure, 0) != entrance)
    and not (place.exchange is some(pair) and pair.first == pair.second)
}

// Goes through the beats so far, and swaps the two leads each time that both figures end.
pub fn leads(place: Room, now: Int) -> List<Lead> {
  var all = place.couples.map(couple => couple.lead)
  pair = place.exchange else return all
  first = place.couples[pair.first].figure
  second = place.couples[pair.second].figure
  for beat in 1..=now {
    if first.poses[beat % first.beats] == first.poses[0]
        and second.poses[beat % second.beats] == second.poses[0] {
      all.swap(pair.first, pair.second)
    }
  }

  all
}

// Returns the first beat after which the band, the dancers and the leads are all as they began.
pub fn cycle(place: Room) -> Int {
  var beat = 7
  while place.couples.any(couple => beat % couple.figure.beats != 0)
      or (place.chaperone is not none and beat % 3 != 0)
      or leads(place, beat) != leads(place, 0) {
    beat += 7
  }

  beat
}

// Returns the couple that offers a hand, and the side of it that she's on.
pub fn offer(place: Room, guest: Spot, now: Int) -> (Size, Direction)? {
  for index, couple in place.couples {
    own = couple.figure
    side = Direction.all.first_where(each => toward(spot(own, now), each) == guest) else continue
    is_clear = every beat in now..now + own.beats {
      from = toward(spot(own, beat), side)
      hazards(place, from, toward(spot(own, beat + 1), side), beat, escort: index).is_empty()
    }

    if is_clear and leads(place, now)[index].is_gallant { return (index, side) }
  }

  none
}

// `held` is the couple that carries her, and the side of it that she's on.
pub data State { spot: Spot, facing: Direction, beat: Int, held: (Size, Direction)? = none }

// All of the ways in which an action breaks step. The game has to name one of them.
pub data Broke { missteps: List<Misstep> }

pub const actions: [Action; 5] = [:go(:north), :go(:east), :go(:south), :go(:west), :take_hand]

fn at_entrance(place: Room) -> State {
  start = place.entrance
  State { spot: (start.tile.column, start.tile.row), facing: start.facing, beat: 0 }
}

pub fn state_of(guest: Guest) -> State {
  State {
    spot: (guest.pose.tile.column, guest.pose.tile.row),
    facing: guest.pose.facing,
    beat: guest.beat,
    held: guest.held.map(hand => (hand.couple, hand.side)),
  }
}

pub fn after(place: Room, now: State, action: Action) -> State {
  if now.held is some(held) { return carried(place, now, held) }
  match action {
    :go(direction) => stepped(place, now, direction)
    :take_hand => {
      held = offer(place, now.spot, now.beat) else fail Broke { missteps: [:no_hand] }
      carried(place, now, held)
    }
  }
}

fn carried(place: Room, now: State, held: (Size, Direction)) -> State {
  figure = place.couples[held.0].figure
  theirs = figure.poses[(now.beat + 1) % figure.beats]
  State {
    spot: toward(spot(figure, now.beat + 1), held.1),
    facing: theirs.facing,
    beat: now.beat + 1,
    held: if theirs == figure.poses[0] { none } else { held },
  }
}

// Counts on from the beat on which the band comes in. Whole bars make no difference.
pub fn demand(place: Room, danced: Int) -> Footwork {
  var number: Int = place.first_beat
  for _ in 0..danced % 7 {
    number = if number == 7 { 1 } else { number + 1 }
  }

  place.bar[number - 1]
}

fn stepped(place: Room, now: State, direction: Direction) -> State {
  var next = State { ..now, beat: now.beat + 1 }
  match demand(place, now.beat) {
    :glide if direction == now.facing => next.spot = toward(toward(now.spot, direction), direction)
    :step => next.spot = toward(now.spot, direction)
    // The directions are listed clockwise.
    :turn if (Int(direction) + Int(now.facing)) % 2 == 1 => next.facing = direction
    else => fail Broke { missteps: [:wrong_step] }
  }

  var missteps = hazards(place, now.spot, next.spot, now.beat)
  if swept(now.spot, next.spot).any(hers => ground(place, hers) is :open_floor) {
    missteps.push(:unescorted)
  }

  if not missteps.is_empty() { fail Broke { missteps } }
  next
}

pub fn has_arrived(place: Room, now: State) -> Bool {
  now.held is none and ground(place, now.spot) is :goal
}

// Returns where she is after each action that doesn't break step.
pub fn choices(place: Room, now: State) -> List<(Action, State)> {
  var found = List<(Action, State)>()
  for action in actions {
    found.push((action, after(place, now, action) catch _ { continue }))
  }

  found
}

fn folded(now: State, cycle: Int) -> State { State { ..now, beat: now.beat % cycle } }

// There are three searches below, since each can do something that the others can't:
// - Distances answers from any state, as a test of the hints needs. It's much the slowest.
// - best_crossing answers only from the entrance, but is quick enough for all seven beats of every
//   room and encore.
// - best_within doesn't assume that the room repeats after its cycle, so it would show up a mistake
//   in that idea, which the other two share with the game's search for a route. But it needs a
//   limit, so it can't tell that a room has no way across.

// The fewest beats that it takes to deliver the note, from each state that she can get into. A
// state that has no route isn't listed.
pub type Distances { cycle: Int, beats: Map<State, Int> = Map() }

pub fn Distances.from(self, now: State) -> Int? { @beats.get(folded(now, @cycle)) }

// The game searches forward from the guest. This lists every state, and works back from the goals.
pub fn Distances.new(place: Room) -> Distances {
  var distances = Distances { cycle: cycle(place) }, successors = Map<State, List<State>>()
  var waiting: List<State> = [at_entrance(place)]
  while waiting.pop() is some(now) {
    if has_arrived(place, now) {
      distances.beats[now] = 0
    } else if not successors.has(now) {
      successors[now] = choices(place, now).map(((_, next)) => folded(next, distances.cycle))
      waiting.extend(successors[now])
    }
  }

  var beats = 1
  loop {
    nearest =
      successors.keys().filter(now => successors[now].any(next => distances.beats.has(next)))
    if nearest.is_empty() { return distances }
    for now in nearest {
      distances.beats[now] = beats
      _ = successors.swap_remove(now)
    }

    beats += 1
  }
}

// Follows every way that she can dance, until she arrives or there's nowhere new to be.
pub fn best_crossing(place: Room) -> Int? {
  length = cycle(place)
  var states: List<State> = [at_entrance(place)]
  var seen = Set.of(states), beats = 0
  while not states.is_empty() {
    if states.any(now => has_arrived(place, now)) { return beats }
    reached = states.flat_map(now => choices(place, now).map(((_, next)) => folded(next, length)))
    states = []
    for next in reached {
      if seen.add(next) { states.push(next) }
    }

    beats += 1
  }

  none
}

// Follows every way that she can dance, for at most `limit` beats.
pub fn best_within(place: Room, limit: Int) -> Int? {
  var states = Set.of([at_entrance(place)])
  for beat in 0..=limit {
    if states.any(now => has_arrived(place, now)) { return beat }
    states = Set.of(states.keys().flat_map(now => choices(place, now).map(((_, next)) => next)))
  }

  none
}
