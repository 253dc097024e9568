// Draws the floor and everyone on it. Every mark has its own character, so it reads without color.
import extra/tui { Color, Frame, Style }
import ./crossing { Crossing }
import ./dance { Guest, allows }
import ./figure { Figure }
import ./floor { Floor, Ground }
import ./palette {
  Paint, Palette, chaperone_color, danger_color, gaze_background, ink, ivory, safe_color,
}
import ./pose { Direction, Footwork, Move, Tile }
import ./room { Room }

// A tile of this many cells looks square.
const tile_columns = 4
const tile_rows = 2

data Look { top: Text, bottom: Text, paint: Paint }

fn look_of(ground: Ground, palette: Palette) -> Look {
  match ground {
    :parquet => Look { top: "    ", bottom: "   .", paint: palette.parquet }
    :open_floor => Look { top: "~   ", bottom: "   ~", paint: palette.open_floor }
    :goal => Look { top: " ♥♥ ", bottom: "    ", paint: palette.goal }
    :pillar | :wall => Look { top: "▟██▙", bottom: "▜██▛", paint: palette.pillar }
  }
}

table arrow_for(footwork: Footwork, toward: Direction) -> Str {
  :glide | :north => "⇑"
  :glide | :east  => "⇒"
  :glide | :south => "⇓"
  :glide | :west  => "⇐"
  :step  | :north => "↑"
  :step  | :east  => "→"
  :step  | :south => "↓"
  :step  | :west  => "←"
  :turn  | :north => "▲"
  :turn  | :east  => "►"
  :turn  | :south => "▼"
  :turn  | :west  => "◄"
}

pub fn arrow(move: Move) -> Text { arrow_for(move.footwork, move.toward) }

// Returns the columns and rows of cells that the floor takes.
pub fn size(floor: Floor) -> (Size, Size) {
  (floor.rows[0].size * tile_columns, floor.rows.size * tile_rows)
}

// `watched` is what the chaperone will see on the next beat, since that's the one being chosen.
type Board { frame: Frame, floor: Floor, watched: List<Tile>, palette: Palette }

pub fn picture(crossing: Crossing, palette: Palette) -> Frame {
  room = crossing.room
  guest = crossing.guest
  var board = Board {
    frame: Frame.new(size(room.floor)),
    floor: room.floor,
    watched: room.gaze_at(guest.beat + 1),
    palette,
  }

  board.draw_ground()
  board.draw_tracks(room)
  board.draw_dancers(room, guest.beat)
  if crossing.is_dancing() {
    board.draw_ride(room, guest)
    if guest.held is none { board.draw_choices(room, guest) }
  }

  dress = if crossing.misstep is not none {
    danger_color
  } else if guest.held is not none {
    palette.ride
  } else {
    ivory
  }

  board.fill(guest.pose.tile, " @{arrow_for(:turn, guest.pose.facing)} ", ` /\ `, dress)
  if crossing.is_dancing() and guest.held is none { board.draw_turns_to_walls(room, guest) }
  board.frame
}

fn Board.put(edit self, tile: Tile, cell: (Int, Int), text: Str, style: Style) {
  @frame.put(tile.column * tile_columns + cell.0, tile.row * tile_rows + cell.1, text, style)
}

fn Board.background(self, tile: Tile) -> Color {
  if @watched.has(tile) { return gaze_background }
  look_of(@floor.ground(tile), @palette).paint.shades[(tile.column + tile.row) % 2]
}

fn Board.mark(edit self, tile: Tile, cell: (Int, Int), text: Str, color: Color) {
  @put(tile, cell, text, Style { color, background: @palette.behind_marks else @background(tile) })
}

fn Board.fill(edit self, tile: Tile, top: Str, bottom: Str, background: Color) {
  style = Style { color: ink, background, bold: @palette.has_bold_dancers }
  @put(tile, (0, 0), top, style)
  @put(tile, (0, 1), bottom, style)
}

fn Board.draw_ground(edit self) {
  for row, grounds in copy @floor.rows {
    for column, ground in grounds {
      tile = Tile { column, row }
      look = look_of(ground, @palette)
      style = Style { color: look.paint.color, background: @background(tile) }
      @put(tile, (0, 0), look.top, style)
      @put(tile, (0, 1), look.bottom, style)
      if @watched.has(tile) { @mark(tile, (3, 0), "!", chaperone_color) }
    }
  }
}

fn Board.draw_tracks(edit self, room: Room) {
  for index, couple in room.couples {
    for pose in couple.figure.poses { @mark(pose.tile, (1, 0), "•", @palette.couple_color(index)) }
  }

  // These come last, since one couple's track may cross the tile where another's ends.
  for index, couple in room.couples {
    @mark(couple.figure.poses[0].tile, (1, 0), "◇", @palette.couple_color(index))
  }
}

fn Board.draw_dancers(edit self, room: Room, beat: Int) {
  for index, couple in room.couples {
    lead = room.lead_at(index, beat)
    hand = if lead.is_gallant { "+" } else { " " }
    initials = "{hand}{lead.name.first_bytes(1)}{couple.partner.first_bytes(1)} "
    @draw_dancer(couple.figure, beat, initials, @palette.couple_color(index))
  }

  if room.chaperone is some(chaperone) { @draw_dancer(chaperone, beat, " òó ", chaperone_color) }
}

fn Board.draw_dancer(edit self, figure: Figure, beat: Int, face: Str, color: Color) {
  @fill(figure.pose_at(beat).tile, face, "  {arrow(figure.next_move(beat))} ", color)
}

// Shows where the hand that she holds or is offered will set her down.
fn Board.draw_ride(edit self, room: Room, guest: Guest) {
  hand = guest.held else guest.offered_hand(room) else return
  @put(hand.last_tile(room), (0, 1), "◎", Style { color: ink, background: @palette.ride })
}

// Marks each move that the beat allows, where it lands or, for a turn, where she would face.
fn Board.draw_choices(edit self, room: Room, guest: Guest) {
  footwork = room.next_footwork(guest.beat)
  for toward in Direction.all {
    tile = guest.pose.tile.shifted(toward, max(footwork.length, 1))
    if not allows(footwork, guest.pose.facing, toward) or @floor.ground(tile) is :wall { continue }

    if guest.can(room, :go(toward)) {
      @mark(
        tile,
        (1, 1),
        if footwork is :turn { arrow_for(:turn, toward) } else { "o" },
        safe_color,
      )
    } else {
      @mark(tile, (1, 1), "×", danger_color)
    }
  }
}

// A wall has no tile to mark, so a safe turn toward one is marked on a free corner of her own.
fn Board.draw_turns_to_walls(edit self, room: Room, guest: Guest) {
  if room.next_footwork(guest.beat) is not :turn { return }
  for toward in Direction.all {
    if @floor.ground(guest.pose.tile.shifted(toward)) is :wall and guest.can(room, :go(toward)) {
      style = Style { color: ink, background: safe_color }
      @put(guest.pose.tile, corner_for(toward), arrow_for(:turn, toward), style)
    }
  }
}

table corner_for(toward: Direction) -> (Int, Int) {
  :north          => (0, 0)
  :east           => (3, 1)
  :south or :west => (0, 1)
}
