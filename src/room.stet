// A room, and all that happens in it whatever the guest does.
import ./figure { Figure }
import ./floor { Floor }
import ./pose { Footwork, Path, Pose, Spot, Stride, Tile }
import ./rounds { common_multiple, has_swapped, swaps_on_each_interval }

pub const beats_per_bar = 7

pub type Bar = [Footwork; beats_per_bar]

// A beat of the bar, by the number that the player sees.
pub type BarBeat = Int where 1 <= it <= beats_per_bar

// Only a gallant lead ever offers the guest a hand.
pub data Lead { name: Text, is_gallant: Bool }

// The two dancers of a couple share one tile. `lead` is the one that it begins with.
pub data Couple { lead: Lead, partner: Text, figure: Figure }

// Two couples that change partners whenever their figures end on the same beat.
pub data Exchange { first: Size, second: Size }

// She dances alone, and in three.
pub type Chaperone = Figure where it.beats == 3

pub data Room {
  floor: Floor,
  entrance: Pose,
  bar: Bar,
  first_beat: BarBeat = 1,  // The band comes in on this one. The dancers take no notice of it.
  couples: List<Couple> = [],
  exchange: Exchange? = none,
  chaperone: Chaperone? = none,
}

// The ways in which the guest can break step. A couple is named by its place in `couples`.
pub type Misstep = wrong_step | blocked | unescorted | no_hand | collided(couple: Size) | caught

// In these methods, `beat` is the number of beats that the band has played so far.
pub fn Room.next_bar_beat(self, beat: Int) -> BarBeat {
  (@first_beat - 1 + beat).floor_mod(beats_per_bar) + 1
}

pub fn Room.next_footwork(self, beat: Int) -> Footwork { @bar[@next_bar_beat(beat) - 1] }

// Returns the figure of each couple, and then the chaperone's.
pub fn Room.dancers(self) -> List<Figure> {
  claim result.size == @couples.size + if @chaperone is none { 0 } else { 1 }
  claim every index, couple in @couples { result[index] == couple.figure }
  claim if @chaperone is some(chaperone) { result[@couples.size] == chaperone }

  var all = @couples.map(couple => couple.figure)
  if @chaperone is some(chaperone) { all.push(chaperone) }
  all
}

pub fn Room.beats_between_changes(self, exchange: Exchange) -> Int {
  common_multiple(@couples[exchange.first].figure.beats, @couples[exchange.second].figure.beats)
}

// The two couples of the exchange swap leads each time that their figures end together.
pub spec fn Room.lead_of(self, couple: Int, beat: Int) -> Lead? {
  var origin = couple
  if @exchange is some(exchange)
      and @couples.get(exchange.first) is some(first)
      and @couples.get(exchange.second) is some(second)
      and has_swapped(first.figure.beats, second.figure.beats, beat) {
    if couple == exchange.first { origin = exchange.second }
    if couple == exchange.second { origin = exchange.first }
  }

  @couples.get(origin)?.lead
}

pub fn Room.lead_at(self, couple: Size, beat: Int) -> Lead {
  claim result == @lead_of(couple, beat)

  if @exchange is some(exchange) {
    interval = @beats_between_changes(exchange)
    proof swaps_on_each_interval(
      @couples[exchange.first].figure.beats,
      @couples[exchange.second].figure.beats,
      interval,
      beat,
    )
    if beat / interval % 2 == 1 {
      if couple == exchange.first { return @couples[exchange.second].lead }
      if couple == exchange.second { return @couples[exchange.first].lead }
    }
  }

  @couples[couple].lead
}

// Returns the number of beats after which the band and all of the dancers are as they began.
pub fn Room.period(self) -> Int {
  var period: Int = beats_per_bar
  for couple in @couples { period = common_multiple(period, couple.figure.beats) }
  if @chaperone is some(chaperone) { period = common_multiple(period, chaperone.beats) }
  if @exchange is some(exchange) {
    period = common_multiple(period, 2 * @beats_between_changes(exchange))
  }

  period
}

// No wall, pillar or dancer is on the spot, apart from the couple that is `ignored`.
pub spec fn Room.is_vacant(self, spot: Spot, beat: Int, ignored: Size?) -> Bool {
  @floor.has_space_at(spot)
    and not (@chaperone is some(chaperone) and chaperone.spot_at(beat) == spot)
    and every index, couple in @couples { ignored == index or couple.figure.spot_at(beat) != spot }
}

// The spot is straight ahead of the chaperone, and she can see all the way to it.
pub spec fn Room.is_watched(self, spot: Spot, beat: Int) -> Bool {
  chaperone = @chaperone else return false
  (hers, facing) = (chaperone.spot_at(beat), chaperone.facing_at(beat))
  distance = (spot.column - hers.column).abs() + (spot.row - hers.row).abs()
  distance > 0
    and spot == hers.away(facing, distance)
    and every nearer in 1..=distance { @can_be_seen_through(hers.away(facing, nearer), beat) }
}

spec fn Room.can_be_seen_through(self, spot: Spot, beat: Int) -> Bool {
  @floor.has_space_at(spot) and every couple in @couples { couple.figure.spot_at(beat) != spot }
}

// On the next beat, the chaperone runs into someone on this path, or sees her.
pub spec fn Room.is_caught_on(self, path: Path, beat: Int) -> Bool {
  (@chaperone is some(chaperone) and path.collides_with(chaperone.next_path(beat)))
    or @is_watched(path.middle(), beat + 1)
    or @is_watched(path.to, beat + 1)
}

// On the next beat, this path meets no wall, pillar or gaze, and no dancer but the `escort`.
pub spec fn Room.is_clear(self, path: Path, beat: Int, escort: Size?) -> Bool {
  @floor.has_space_along(path)
    and not @is_caught_on(path, beat)
    and every index, couple in @couples {
      escort == index or not path.collides_with(couple.figure.next_path(beat))
    }
}

// Returns what would stop the guest if she made this stride on the next beat. The couple that
// carries her, her `escort`, moves as she does and so is never in her way.
pub fn Room.hazard(self, stride: Stride, beat: Int, escort: Size? = none) -> Misstep? {
  claim (result is none) == @is_clear(stride.path(), beat, escort)
  claim if result is none { @is_vacant(stride.to.spot(), beat + 1, escort) }

  if @floor.is_solid(stride.through) or @floor.is_solid(stride.to) { return :blocked }
  for index, couple in @couples {
    if escort != index and stride.meets(couple.figure.next_stride(beat)) { return :collided(index) }
  }

  chaperone = try @chaperone
  is_seen = @gaze_at(beat + 1).any(tile => stride.touches(tile))
  if is_seen or stride.meets(chaperone.next_stride(beat)) { :caught } else { none }
}

// The chaperone looks straight ahead, as far as the first wall, pillar or couple.
pub fn Room.gaze_at(self, beat: Int) -> List<Tile> {
  claim every tile: Tile { result.has(tile) == @is_watched(tile.spot(), beat) }

  chaperone = @chaperone else return []
  hers = chaperone.pose_at(beat)
  var gaze = List<Tile>(), tile = hers.tile.shifted(hers.facing)
  while not @floor.is_solid(tile)
      and @couples.all(couple => couple.figure.pose_at(beat).tile != tile) {
    invariant tile.spot() == hers.tile.spot().away(hers.facing, gaze.size + 1)
    invariant every index, seen in gaze {
      seen.spot() == hers.tile.spot().away(hers.facing, index + 1)
    }

    invariant every nearer in 1..=gaze.size {
      @can_be_seen_through(hers.tile.spot().away(hers.facing, nearer), beat)
    }

    gaze.push(tile)
    tile = tile.shifted(hers.facing)
  }

  gaze
}
