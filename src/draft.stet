// Drafts a room at random. A draft may have a flaw or no route, or be too easy.
//
// Players swap encores by number, and any change to what's drawn here or in choreography.stet, or
// to the order of the draws, changes them. So does a call of Rng that varies between releases.
import random { Rng }
import ./choreography { there_and_back }
import ./figure { Figure }
import ./floor { Floor }
import ./pose { Direction, Footwork, Pose, Tile }
import ./room { Bar, Couple, Exchange, Lead, Room }

// The second kind adds open floor, and the third a change of partners and a chaperone too.
pub type Kind = plain | escorted | chaperoned

// No two of these names begin with the same letter, so no two couples can show the same initials.
const leads: List<Text> = ["Anton", "Casimir", "Emil", "Gustav", "Ivo", "Leo", "Otto", "Viktor"]
const partners: List<Text> = ["Berta", "Dora", "Flora", "Hedy", "Klara", "Mitzi", "Nina", "Rosa"]

// The largest floor that fits 80 by 24.
const max_columns = 13
const max_rows = 7

// A strip of open floor runs from the north wall to the south wall, so there's no way around it.
data Strip { first: Int, last: Int }

// A strip's columns are counted from the entrance's side, which may be the west or the east.
data Layout { columns: Int, rows: Int, strips: List<Strip>, is_eastward: Bool }

// Fails if one of its figures can't be made. A chaperone is drafted separately.
pub fn draft(edit rng: Rng, kind: Kind) -> Room {
  claim if succeeds { result.chaperone is none }

  layout = Layout.new(edit rng, kind)
  entrance = layout.tile(rng.below(2), rng.below(layout.rows))
  goal = layout.tile(layout.columns - 1 - rng.below(2), rng.below(layout.rows))
  var room = Room {
    floor: layout.floor(goal, pillars: []),
    entrance: Pose { tile: entrance, facing: Direction.all[rng.below(4)] },
    bar: draw_bar(edit rng),
    couples: layout.couples(
      edit rng,
      min_count: if kind is :chaperoned { layout.strips.size + 1 } else { 2 },
    ),
  }

  if kind is :chaperoned {
    // The first couple crosses the open floor and the last only circles. Either may begin with the
    // lead who offers.
    last = room.couples.size - 1
    room.exchange = Exchange { first: 0, second: last }
    if rng.below(2) == 0 {
      room.couples.edit_two(0, last, (a, b) => swap(edit a.lead, edit b.lead))
    }
  }

  pillar_count = from_to(edit rng, 2, if kind is :plain { 7 } else { 4 })
  room.floor = layout.floor(goal, pillars: rng.sample(spare_tiles(room), pillar_count))
  room
}

fn from_to(edit rng: Rng, low: Int, high: Int) -> Int { low + rng.below(high - low + 1) }

fn draw_bar(edit rng: Rng) -> Bar {
  var bar: Bar = [:glide, :step, :step, :turn, :step, :step, :step]
  for edit footwork in bar[4..] { footwork = Footwork.all[rng.below(3)] }
  rng.shuffle(edit bar)
  bar
}

fn Layout.new(edit rng: Rng, kind: Kind) -> Layout {
  columns = from_to(edit rng, max_columns - 3, max_columns)
  strip_count = if kind is :plain { 0 } else { from_to(edit rng, 1, 2) }

  // Parquet and open floor alternate, and each is at least two tiles wide.
  var widths = List.filled(2 * strip_count + 1, 2)
  while widths.sum() < columns { widths[rng.below(widths.size)] += 1 }

  Layout {
    columns,
    rows: from_to(edit rng, max_rows - 2, max_rows),
    strips: List.filled_by(strip_count, strip => Strip {
      first: widths[..2 * strip + 1].sum(),
      last: widths[..2 * strip + 2].sum() - 1,
    }),
    is_eastward: rng.below(2) == 0,
  }
}

fn Layout.tile(self, from_entrance: Int, row: Int) -> Tile {
  Tile { column: if @is_eastward { from_entrance } else { @columns - 1 - from_entrance }, row }
}

fn Layout.floor(self, goal: Tile, pillars: [Tile]) -> Floor {
  var plan = List.filled(@rows, List.filled(@columns, u8('.')))
  for strip in @strips {
    for edit line in plan {
      for open in strip.first..=strip.last { line[@tile(open, 0).column] = '~' }
    }
  }

  for pillar in pillars { plan[pillar.row][pillar.column] = '#' }
  plan[goal.row][goal.column] = '*'
  Floor.parse(plan.join("\n".bytes).utf8_lossy()) catch _ { panic("the plan is a rectangle") }
}

// One couple crosses each strip, and only their leads are gallant. The rest circle.
fn Layout.couples(self, edit rng: Rng, min_count: Int) -> List<Couple> {
  count = from_to(edit rng, min_count, 3)
  (lead_names, partner_names) = (rng.sample(leads, count), rng.sample(partners, count))
  var couples = List<Couple>()
  for index in 0..count {
    beats = from_to(edit rng, 4, 10)
    strip = @strips.get(index)
    couples.push(Couple {
      lead: Lead { name: lead_names[index], is_gallant: strip is not none },
      partner: partner_names[index],
      figure: if strip is some(crossed) {
        @ferry(edit rng, crossed, beats)
      } else {
        @circle(edit rng, beats)
      },
    })
  }

  couples
}

// A ride is over when its figure is, so this one begins and ends on the goal's side of the strip.
fn Layout.ferry(self, edit rng: Rng, strip: Strip, beats: Size) -> Figure {
  row = rng.below(@rows)
  home = @tile(strip.last + from_to(edit rng, 1, 2), row)
  far_row = from_to(edit rng, max(row - 2, 0), min(row + 2, @rows - 1))
  there_and_back(edit rng, home, @tile(strip.first - rng.below(2), far_row), beats)
}

// Its size is such that most of its beats are steps.
fn Layout.circle(self, edit rng: Rng, beats: Size) -> Figure {
  reach = beats / 2 + rng.below(2)
  down = from_to(edit rng, 1, min(reach - 1, 3))
  figure_anywhere(edit rng, (@columns, @rows), (reach - down, down), beats)
}

// She paces a tile or two in a straight line, maybe into a pillar or a couple.
pub fn draft_chaperone(edit rng: Rng, floor: Floor) -> Figure {
  apart = [(1, 0), (2, 0), (0, 1), (0, 2)][rng.below(4)]
  figure_anywhere(edit rng, (floor.rows[0].size, floor.rows.size), apart, 3)
}

// Returns a figure between two tiles. `size` and `apart` are each so many columns and rows.
fn figure_anywhere(edit rng: Rng, size: (Int, Int), apart: (Int, Int), beats: Size) -> Figure {
  (left, top) = (rng.below(size.0 - apart.0), rng.below(size.1 - apart.1))
  var columns = [left, left + apart.0], rows = [top, top + apart.1]
  rng.shuffle(edit columns)
  rng.shuffle(edit rows)
  home = Tile { column: columns[0], row: rows[0] }
  there_and_back(edit rng, home, Tile { column: columns[1], row: rows[1] }, beats)
}

// Returns the parquet that isn't the entrance, and that no dancer ever goes over.
fn spare_tiles(room: Room) -> List<Tile> {
  strides = room.dancers()
    .flat_map(dancer => List.filled_by(dancer.beats, beat => dancer.next_stride(beat)))
  var spare = List<Tile>()
  for row, grounds in room.floor.rows {
    for column, ground in grounds {
      tile = Tile { column, row }
      is_used = tile == room.entrance.tile or strides.any(stride => stride.touches(tile))
      if ground is :parquet and not is_used { spare.push(tile) }
    }
  }

  spare
}
