// A slow, plain model of the rules. It reads a room's plan and the poses of its figures, and calls
// none of the game's functions, so that a slip in one of them can't be in both.
import ./figure { Figure }
import ./floor { Ground }
import ./pose { Direction }
import ./room { Lead, Misstep, Room }

// A column and a row.
pub type Spot = (Int, Int)

pub fn toward(from: Spot, direction: Direction) -> Spot {
  match direction {
    :north => (from.0, from.1 - 1)
    :east => (from.0 + 1, from.1)
    :south => (from.0, from.1 + 1)
    :west => (from.0 - 1, from.1)
  }
}

fn spot(figure: Figure, beat: Int) -> Spot {
  tile = figure.poses[beat % figure.beats].tile
  (tile.column, tile.row)
}

fn swept(from: Spot, to: Spot) -> List<Spot> {
  is_glide = (to.0 - from.0).abs() + (to.1 - from.1).abs() == 2
  if is_glide { [((from.0 + to.0) / 2, (from.1 + to.1) / 2), to] } else { [to] }
}

fn ground(place: Room, target: Spot) -> Ground {
  row = place.floor.rows.get(target.1) else return :wall
  row.get(target.0) else :wall
}

fn is_floor(place: Room, target: Spot) -> Bool {
  ground(place, target) is :parquet | :open_floor | :goal
}

fn is_watched(place: Room, target: Spot, beat: Int) -> Bool {
  chaperone = place.chaperone else return false
  var looking = spot(chaperone, beat)
  loop {
    looking = toward(looking, chaperone.poses[beat % 3].facing)
    if not is_floor(place, looking) { return false }
    if place.couples.any(other => spot(other.figure, beat) == looking) { return false }
    if looking == target { return true }
  }
}

fn runs_into(from: Spot, to: Spot, other: Figure, beat: Int) -> Bool {
  theirs = swept(spot(other, beat), spot(other, beat + 1))
  swept(from, to).any(hers => theirs.has(hers) or (hers == spot(other, beat) and theirs.has(from)))
}

// Returns everything that's in her way on the next beat, and not just the first thing.
fn hazards(place: Room, from: Spot, to: Spot, beat: Int, escort: Size? = none) -> List<Misstep> {
  var found = List<Misstep>()
  for hers in swept(from, to) {
    if not is_floor(place, hers) { found.push(:blocked) }
    if is_watched(place, hers, beat + 1) { found.push(:caught) }
  }

  for index, other in place.couples {
    if escort != index and runs_into(from, to, other.figure, beat) { found.push(:collided(index)) }
  }

  if place.chaperone is some(chaperone) and runs_into(from, to, chaperone, beat) {
    found.push(:caught)
  }

  found
}

// Goes through the beats so far, and swaps the two leads each time that both figures end.
pub fn leads(place: Room, now: Int) -> List<Lead> {
  var all = place.couples.map(couple => couple.lead)
  pair = place.exchange else return all
  first = place.couples[pair.first].figure
  second = place.couples[pair.second].figure
  for beat in 1..=now {
    if first.poses[beat % first.beats] == first.poses[0]
        and second.poses[beat % second.beats] == second.poses[0] {
      all.swap(pair.first, pair.second)
    }
  }

  all
}

// Returns the first beat after which the band, the dancers and the leads are all as they began.
pub fn cycle(place: Room) -> Int {
  var beat = 7
  while place.couples.any(couple => beat % couple.figure.beats != 0)
      or (place.chaperone is not none and beat % 3 != 0)
      or leads(place, beat) != leads(place, 0) {
    beat += 7
  }

  beat
}

// Returns the couple that offers a hand, and the side of it that she's on.
pub fn offer(place: Room, guest: Spot, now: Int) -> (Size, Direction)? {
  for index, couple in place.couples {
    own = couple.figure
    side = Direction.all.first_where(each => toward(spot(own, now), each) == guest) else continue
    is_clear = every beat in now..now + own.beats {
      from = toward(spot(own, beat), side)
      hazards(place, from, toward(spot(own, beat + 1), side), beat, escort: index).is_empty()
    }

    if is_clear and leads(place, now)[index].is_gallant { return (index, side) }
  }

  none
}
