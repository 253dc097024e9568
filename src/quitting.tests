// When q quits, and when it asks first.
import random
import ./evening { Evening, anteroom_route, asks_to_quit, shows }
import ./model

test "q quits at once if there's nothing to lose" {
  var evening = Evening {}
  _ = evening.press(each("q", "12q", "1duq", "1wq", "e12q", "12ddwwdddddssdq"))
  expect evening.session.has_quit()
}

test "q asks first during a crossing, and any key but y only puts the question away" {
  var evening = Evening {}
  danced = evening.press("1dws")
  expect asks_to_quit(evening.press("q")) and not evening.session.has_quit()
  expect evening.press("w") == danced and shows(danced, "4 turn", 3, 13)
  expect evening.press("qq") == danced and not evening.session.has_quit()
  _ = evening.press("qy")
  expect evening.session.has_quit()
}

test "q asks first if there's a best, and keeps the number that was being typed" {
  var evening = Evening {}
  expect shows(evening.press("1{anteroom_route}\r"), "1 glide", 0, 23)
  expect asks_to_quit(evening.press("q"))
  expect asks_to_quit(evening.press("npe12q"))

  screen = evening.press("\x1b")
  expect screen.contains("Which encore? 12_") and screen.contains("♥ in 13,")
  expect not asks_to_quit(screen) and not evening.session.has_quit()
}

test "the middle of the keypad leaves the question showing, and Alt with y only puts it away" {
  var evening = Evening {}
  danced = evening.press("1d")
  expect asks_to_quit(evening.press("q\x1b[E"))
  expect evening.press("\x1by") == danced and shows(danced, "2 step", 1, 13)
  expect not evening.session.has_quit()
}

test "the question about quitting covers only the list of keys, and shows on a small screen" {
  var evening = Evening {}
  before = evening.press(each("7w", "3dwsssd ", "1{anteroom_route}", "e999\rp1dpe0\r"))
  asked = evening.press("q")
  expect asks_to_quit(asked) and asked.lines()[..23] == before.lines()[..23]
  expect not asked.contains("q quit")

  evening.session.resize(each((70, 20), (200, 5), (20, 50), (30, 4)))
  small = evening.screen().words().list().join(" ")
  expect small.contains("Nothing is") and small.contains("saved.") and small.contains("to quit")
}

// Every key that does anything somewhere, some that don't, and a capital Y.
const answers: List<Text> = ["\r", "\x1b", "\x7f", "\x08", "\t", "\x1b[A", "\x1bOP", "\x19"]
  + "wasd urhpeqnY0127é".chars.map(letter => "{letter}")

test "q alone never loses a best or a crossing that's under way, whatever was played" (seed: u32) {
  var evening = Evening {}, rng = random.new(seed), has_best = false
  evening.app.begin(if rng.chance(0.8) { :room(0) } else { :encore(1) })
  for _ in 0..15 {
    if rng.chance(0.1) and evening.app.scene is :floor { _ = evening.follow_hints() }

    (room, now) = (copy evening.app.crossing.room, model.state_of(evening.app.crossing.guest))
    has_best = has_best or (model.has_arrived(room, now) and room.first_beat == 1)
    is_under_way = now.beat > 0 and not model.has_arrived(room, now)

    (screen, before) = (evening.screen(), copy evening.app)
    asked = evening.press("q")
    expect evening.session.has_quit() == not (has_best or is_under_way)
    if not evening.session.has_quit() {
      expect asks_to_quit(asked)
      expect evening.press(answers[rng.below(answers.size)]) == screen
      expect evening.app == before and not evening.session.has_quit()
      _ = evening.press("qy")
      expect evening.session.has_quit()
    }

    evening = Evening { app: before }
    keys = ["\r", "\r", "d", "d", "w", "s", "u", "r", "h", "p", "e", "1", "2", "y"]
    _ = evening.press(keys[rng.below(keys.size)])
    expect not evening.session.has_quit()
  }
}
