import codec
import colors { ColorSupport }
import random
import sha256
import ./encore
import ./helpers { actions, at, couple, empty_room, errands, ferry_room, uneven_bar, watched_room }
import ./model { Spot, State }
import ./route { Ballroom, NoRoute }
import ./screens { look_alike, style_at, styles_of }

fn drawn(room: Room, letters: Str) -> List<Text> {
  var crossing = Crossing.new(Ballroom.new(room))
  for action in actions(letters) { crossing.play(action) }
  picture(crossing, Palette(:ansi256)).text().lines().map(line => "{line.trim_end()}")
}

test "a glide is marked where it lands, and a step in each direction" {
  room = empty_room("...*\n..~#", uneven_bar)
  expect drawn(room, "")
    == [` @►          ♥♥`, ` /\    . o .`, `        ~   ▟██▙`, `   .   .   ~▜██▛`]
  expect drawn(room, "e")
    == [`         @►  ♥♥`, `   . o . /\  o`, `        ~   ▟██▙`, `   .   . × ~▜██▛`]
}

test "a safe turn toward a wall is marked on her own tile, beside her and the way she faces" {
  expect drawn(errands[0].ballroom.room, "enn")[..4] == [
    `        ▲@►`,
    `   .   . /\    .   .   .   .   .   .`,
    `            ▟██▙`,
    `   .   . ▼ .▜██▛   .   .   .   .   .`,
  ]
}

test "both turns are marked between two walls" {
  bar: [Footwork; 7] = [:turn, :turn, :step, :step, :step, :step, :step]
  expect drawn(empty_room(".*", bar), "") == [`▲@►  ♥♥`, `▼/\`]
  expect drawn(empty_room(".\n*", bar), "s")[..2] == [` @▼`, `◄/\►`]
}

test "a couple is drawn with its track, its next move and where it would set her down" {
  expect drawn(ferry_room(), "sn")[..4] == [
    ` @► +AB ~   ~•   ♥♥  ◇`,
    ` /\  ×↓    ~   ~◎      .`,
    `    ~•  ~   ~•       •`,
    ` o .   ~   ~   ~   .   .`,
  ]
}

test "the end of a figure is marked even where another couple's track crosses it" {
  room = Room {
    ..empty_room("..*.\n....\n...."),
    couples: [couple(at(2, 1, :north), "eswn"), couple(at(1, 1, :north), "<ew^")],
  }

  expect drawn(room, "e")[2] == "    +AB  ◇  +AB"
}

test "the gaze that's drawn is that of the coming beat" {
  room = watched_room("....\n..*.")
  expect drawn(room, "")[0] == " @►          òó"
  expect drawn(room, "s")[0] == "   !   !   ! òó"
}

// Returns the tiles that have one of these symbols in that cell of theirs.
fn marked(frame: Frame, cell: (Int, Int), symbols: Str) -> Set<Spot> {
  var found = Set<Spot>()
  for row, line in frame.text().lines() {
    for column, symbol in line.char_list() {
      if (column % 4, row % 2) == cell and symbols.contains("{symbol}") {
        found.add((column / 4, row / 2))
      }
    }
  }

  found
}

fn is_inside(room: Room, spot: Spot) -> Bool {
  0 <= spot.0 < room.floor.rows[0].size and 0 <= spot.1 < room.floor.rows.size
}

fn expect_choices_marked(frame: Frame, room: Room, now: State) {
  var safe = Set<Spot>(), breaking = Set<Spot>()
  for direction in Direction.all {
    var target = model.toward(now.spot, direction)
    if model.demand(room, now.beat) is :glide { target = model.toward(target, direction) }
    if now.held is not none or not is_inside(room, target) { continue }

    _ = model.after(room, now, :go(direction)) catch broke {
      if broke.missteps != [:wrong_step] { breaking.add(target) }
      continue
    }

    safe.add(target)
  }

  expect marked(frame, (1, 1), "o▲►▼◄") == safe and marked(frame, (1, 1), "×") == breaking
}

// Her tile's corners hold an arrow for each safe turn toward a wall, and no others do.
fn expect_turns_to_walls_marked(frame: Frame, room: Room, now: State) {
  for (direction, symbol) in [(Direction.north, "▲"), (:east, "►"), (:south, "▼"), (:west, "◄")] {
    is_safe = now.held is none
      and model.demand(room, now.beat) is :turn
      and not is_inside(room, model.toward(now.spot, direction))
      and model.choices(room, now).any(((action, _)) => action == :go(direction))
    found = [(0, 0), (3, 0), (0, 1), (3, 1)].flat_map(cell => marked(frame, cell, symbol).keys())
    expect found == if is_safe { [now.spot] } else { [] }
  }
}

// Whoever stands on a tile hides the gaze there.
fn expect_gaze_marked(frame: Frame, room: Room, now: State) {
  var taken = [now.spot] + room.couples.map(couple => model.spot(couple.figure, now.beat))
  if room.chaperone is some(chaperone) { taken.push(model.spot(chaperone, now.beat)) }

  seen = helpers.tiles(room)
    .map(tile => (tile.column, tile.row))
    .filter(spot => model.is_watched(room, spot, now.beat + 1) and not taken.has(spot))
  expect marked(frame, (3, 0), "!") == Set.of(seen)
}

fn expect_ride_marked(frame: Frame, room: Room, now: State) {
  var last = model.after(room, now, :take_hand) catch _ { now }
  while last.held is not none { last = model.after(room, last, :take_hand) }

  expect marked(frame, (0, 1), "◎").keys() == if last.spot == now.spot { [] } else { [last.spot] }
}

fn expect_detour_marked(ballroom: Ballroom, edit rng: random.Rng) {
  (room, route) = (ballroom.room, ballroom.route)
  var crossing = Crossing.new(ballroom)
  for action in route[..rng.below(route.size)] { crossing.play(action) }

  for _ in 0..20 {
    if crossing.is_delivered() { break }
    (frame, now) = (picture(crossing, Palette(:ansi256)), model.state_of(crossing.guest))
    expect marked(frame, (1, 0), "@") == Set.of([now.spot])
    expect_choices_marked(frame, room, now)
    expect_turns_to_walls_marked(frame, room, now)
    expect_gaze_marked(frame, room, now)
    expect_ride_marked(frame, room, now)

    (action, _) = rng.choice(model.choices(room, now)) else break
    crossing.play(action)
  }
}

test "the marks tell the truth, on detours from any beat of every room's route and an encore's" (
  seed: u32,
) {
  var rng = random.new(seed)
  for errand in errands + [encore.compose(1 + rng.below(999))] {
    expect_detour_marked(errand.ballroom, edit rng)

    room = Room { ..errand.ballroom.room, first_beat: 2 + rng.below(6) }
    expect_detour_marked(Ballroom.new(room) catch NoRoute(_) { continue }, edit rng)
  }
}

// In these, tracks and the gaze fall on any kind of ground, the goal included.
fn random_ballroom(edit rng: random.Rng) -> Ballroom {
  loop {
    return Ballroom.new(helpers.random_room(u32(rng.below(1 << 32)))) catch _ { continue }
  }
}

test "every mark can be seen with 256 colors, 16 or none, on detours and after missteps" (
  seed: u32,
) {
  var rng = random.new(seed)
  for ballroom in [
    copy errands[rng.below(errands.size)].ballroom,
    encore.compose(1 + rng.below(999)).ballroom,
    random_ballroom(edit rng),
  ] {
    var crossing = Crossing.new(ballroom)
    for action in ballroom.route[..rng.below(ballroom.route.size)] { crossing.play(action) }

    for _ in 0..4 {
      for support in [ColorSupport.ansi256, :ansi16, :no_color] {
        screens.expect_legible(picture(crossing, Palette(support)), support)
      }

      if not crossing.is_dancing() { crossing.take_back() }
      crossing.play(model.actions[rng.below(5)])
    }
  }
}

test "in any room, each couple and its track have a color of their own, unlike the chaperone's" (
  seed: u32,
) {
  var rng = random.new(seed)
  support = each(ColorSupport.ansi256, :ansi16)
  for errand in errands + [encore.compose(1 + rng.below(999))] {
    (room, route) = (errand.ballroom.room, errand.ballroom.route)
    var crossing = Crossing.new(errand.ballroom)
    for action in route[..rng.below(route.size)] { crossing.play(action) }

    seen = screens.shown_with(support, picture(crossing, Palette(support)))
    dancers = room.dancers().map(figure => model.spot(figure, crossing.guest.beat))
    var taken = List<Color>()
    for (column, row) in dancers {
      dress = style_at(seen, column * 4 + 1, row * 2).background
      expect not taken.any(other => look_alike(dress, other, support))
      taken.push(dress)
    }

    expect not taken.has(styles_of(seen, "@")[0].background)
    for track in styles_of(seen, "•") + styles_of(seen, "◇") {
      expect taken[..room.couples.size].has(track.color)
      expect not styles_of(seen, "!").any(gaze => look_alike(track.color, gaze.color, support))
    }
  }
}

// Hashes all that's sent to draw the floor, along the route of each of the seven rooms.
fn fingerprint(support: ColorSupport) -> Text {
  var display = tui.Display.new(tui.Modes { palette: support }), sent = ""
  for errand in errands {
    var crossing = Crossing.new(errand.ballroom)
    for action in errand.ballroom.route {
      sent.add(display.draw(picture(crossing, Palette(support))))
      crossing.play(action)
    }
  }

  codec.hex(sha256.sha256(sent))[..16]
}

test "the floor keeps its look with 256 colors, and with none" {
  expect fingerprint(:ansi256) == "51bd5c60885f42c4"
  expect fingerprint(:no_color) == "a2d408a2bfa7962d"
}
