// What the keys do on the floor, and the forms in which terminals send them.
import random
import ./evening { Evening, anteroom_route, key_for, screen_after }
import ./helpers { errands }
import ./model
import ./room { BarBeat, Room }

test "each arrow or letter spends one beat, and other keys spend none" {
  expect screen_after(each("1", "1x\r\t")).contains("[1 glide]")
  expect screen_after(each("1dwas", "1\x1b[C\x1b[A\x1b[D\x1b[B"))
    .contains("4 beats danced, 13 at best")
  expect screen_after("1dwas") == screen_after("1\x1b[C\x1b[A\x1b[D\x1b[B")
  expect screen_after("1dwas").contains("[5 glide]")
}

test "Space takes an offered hand" {
  expect screen_after("3dwsssd").contains("Gustav offers his hand")
  expect screen_after("3dwsssd ").contains("Gustav carries you for 3 more beats")
}

test "Backspace takes back a beat on a terminal that sends it as Ctrl-H" {
  expect screen_after("1dw\x08").contains("1 beat danced")
}

// README.md's keys that have more than one name, or that terminals send in more than one way.
const same_keys: List<List<Text>> = [
  ["w", "\x1b[A", "\x1bOA"],
  ["s", "\x1b[B", "\x1bOB"],
  ["d", "\x1b[C", "\x1bOC"],
  ["a", "\x1b[D", "\x1bOD"],
  ["u", "\x7f", "\x08"],
  ["p", "\x1b"],
]

test "every form of a key does the same, on every kind of screen" {
  before = each("1d", "1dw ", "1dh", "1dp", "1{anteroom_route}", "3dwsssd ")
  for forms in same_keys {
    expected = screen_after("{before}{forms[0]}")
    for form in forms { expect screen_after("{before}{form}") == expected }
  }
}

test "capitals, and arrows with Shift or Ctrl, do nothing" {
  var evening = Evening {}
  (screen, before) = (evening.press("1"), copy evening.app)
  for key in ["D", "W", "A", "S", "Q", "H", "R", "U", "P", "\x1b[1;2C", "\x1b[1;5C"] {
    expect evening.press(key) == screen and evening.app == before
  }

  expect not evening.session.has_quit()
}

test "Alt with [ or O does nothing on any screen" {
  var evening = Evening {}
  before = evening.press(each("", "e1", "1dh", "1dq"))
  expect evening.press(each("\x1b[", "\x1bO")) == before
}

test "any keys can be pressed on a screen of any size" (
  room: u8,
  choices: List<u8>,
  columns: u8,
  rows: u8,
) {
  var evening = Evening {}
  evening.session.resize((Int(columns), Int(rows)))
  _ = evening.press("{room % errands.size + 1}")
  for choice in choices.first_items(60) {
    events = evening.session.active_events()
    before = evening.app.crossing.guest.beat
    evening.session.send_event(events[choice % events.size])
    _ = evening.screen()
    if evening.session.has_quit() { return }
    expect evening.app.crossing.guest.beat <= before + 1
  }
}

// `trail` is where she has been after each beat so far.
type Expected { trail: List<model.State>, is_stopped: Bool = false }

// Chooses a key, mostly one that's legal, and does to the model what that key should do.
fn Expected.press(edit self, room: Room, edit rng: random.Rng) -> Text {
  now = @trail[@trail.size - 1]
  legal = model.choices(room, now).map(((action, _)) => action)
  match rng.below(40) {
    0 => {
      self = Expected { trail: @trail[..1] }
      "r"
    }
    1..=3 => {
      // Any beat's key does nothing once the choice is closed, and the chosen one's never does.
      digit: Int = if @is_stopped or @trail.size > 1 { 1 + rng.below(7) } else { room.first_beat }
      ["h", "x", "{digit}", "\t", "pdu \r", "pp"][rng.below(6)]
    }
    4..=13 => {
      if not @is_stopped and @trail.size > 1 { _ = @trail.pop() }
      @is_stopped = false
      ["u", "\x7f"][rng.below(2)]
    }
    else => {
      any_action = model.actions[rng.below(5)]
      action = if rng.chance(0.1) { any_action } else { rng.choice(legal) else any_action }
      if not @is_stopped and not model.has_arrived(room, now) {
        @is_stopped = not legal.has(action)
        if not @is_stopped { @trail.push(model.after(room, now, action)) }
      }

      [key_for(action).letter, key_for(action).arrow][rng.below(2)]
    }
  }
}

test "the keys move her as the model does, from any beat of any room's route" (
  seed: u32,
  first_beat: BarBeat,
) {
  var evening = Evening {}, rng = random.new(seed)
  _ = evening.press("{rng.below(errands.size) + 1}{first_beat}")
  ballroom = copy evening.app.ballroom
  var expected = Expected { trail: [model.state_of(evening.app.crossing.guest)] }
  for beat, action in ballroom.route[..rng.between(0, ballroom.route.size)] {
    _ = evening.press(key_for(action).letter)
    expected.trail.push(model.after(ballroom.room, expected.trail[beat], action))
  }

  for _ in 0..40 {
    keys = expected.press(ballroom.room, edit rng)
    expect not evening.press(keys).contains("…")  // Nothing is cut off at 80 by 24.
    expect model.state_of(evening.app.crossing.guest) == expected.trail.last()
    expect (evening.app.crossing.misstep is not none) == expected.is_stopped
  }
}
