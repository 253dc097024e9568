// What the programme shows, and the rooms and encores that it begins.
import ./evening { Evening, anteroom_route, key_for, screen_after }

test "the programme begins any room, and keeps the crossing that was interrupted" {
  expect screen_after("1p7").contains("7. The Grand Ballroom")
  expect screen_after(each("1p", "1p8", "1p0")).contains("W A L T Z")
  expect screen_after("1dwpdd\r") == screen_after("1dw")
}

test "an encore is the same however it's come to" {
  var started = Evening {}
  started.app.begin(:encore(12))
  expected = started.screen()
  expect screen_after(each("e12\r", "e500\rwdspe012\r", "e12\rp3pe12\r")) == expected

  var restarted = Evening {}
  _ = restarted.press("e12\r")
  for action in copy restarted.app.errand().ballroom.route[..4] {
    _ = restarted.press(key_for(action).letter)
  }

  expect restarted.app.crossing.guest.beat == 4 and restarted.press("r") == expected
}

test "the programme shows the best crossing of each room" {
  slower = "dddssdddwwssaddww"
  expect not screen_after("1p").contains("♥")
  expect screen_after("1{slower}p").contains("♥ in {slower.size}, 13 at best")
  expect screen_after(each("1{slower}r{anteroom_route}p", "1{anteroom_route}r{slower}p"))
    .contains("♥ in 13,")
}

test "the programme counts the different encores delivered, and shows the last one begun" {
  var evening = Evening {}
  expect evening.screen().contains("0 encores delivered")
  for keys in ["e1\r", "r", "pe3\r"] {
    _ = evening.press(keys)
    evening.deliver()
  }

  best = evening.app.errand().ballroom.route.size
  screen = evening.press("p")
  expect screen.contains("2 encores delivered")
    and screen.count("♥") == 1
    and not screen.contains("…")
  expect screen.contains("Encore 3                ♥ in {best}, {best} at best")

  // One of the seven doesn't count, and doesn't displace the encore.
  _ = evening.press("1{anteroom_route}")
  expect evening.press("p").contains("2 encores delivered")
    and evening.screen().contains("Encore 3 ")

  expect evening.press("e\r").starts_with("Encore 2 ")
  undelivered = evening.press("p")
  expect undelivered.lines().any(line => line.trim() == "Encore 2")
    and not undelivered.contains("Encore 3")
}

test "the programme explains the marks, and fits 80 by 24 at its fullest" {
  screen = screen_after(each("", "e999\rp", "e999\rpe0\r"))
  expect [
    "• a couple's track",
    "◇ where its figure",
    "◎ where a hand",
    "! where the chaperone",
  ].all(mark => screen.contains(mark))
  expect not screen.contains("…") and screen.contains("q quit")
}
