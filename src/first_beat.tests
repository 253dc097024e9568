// Choosing the beat on which the band comes in.
import ./evening { Evening, anteroom_route, screen_after, shows }
import ./helpers

test "a beat can be chosen only before she dances or breaks step, and u and r keep it" {
  var evening = Evening {}
  expect shows(evening.press("\r5"), "5 glide", 0, 19)

  glided = evening.press("d")
  expect evening.app.crossing.guest.pose == helpers.at(2, 2, :east)
  expect evening.press("3") == glided and shows(glided, "6 step", 1, 19)
  expect shows(evening.press("uu"), "5 glide", 0, 19)

  chosen = evening.press("4")
  broken = evening.press("d")
  expect shows(chosen, "4 turn", 0, 14) and broken.contains("You broke step")
  expect evening.press("2") == broken
  expect evening.press(each("r", "u")) == chosen
  expect shows(evening.press("2"), "2 step", 0, 12)
}

test "the keys 1 to 7 are mentioned just while the choice is open" {
  expect screen_after(each("1", "12", "1h", "1du", "1wu", "1dr")).contains("Press 1 to 7")
  expect not screen_after(each("1d", "1w", "1dwu", "1p", "1{anteroom_route}"))
    .contains("Press 1 to 7")
}

test "choosing beat 1 again is like never having chosen" {
  expect screen_after("121") == screen_after("1")
  expect screen_after("121{anteroom_route}p")
    .contains("The Anteroom            ♥ in 13, 13 at best")
}

test "choosing a beat clears the hint, but a digit that does nothing leaves it" {
  expect screen_after("1h2") == screen_after("12")
  expect screen_after("12h").contains("You can be there in 12 beats.")
  expect screen_after("1dh2") == screen_after("1dh")
}

test "a beat with no way across is refused, and the band keeps the one that it had" {
  refused = each(2, 3, 5, 6)
  screen = screen_after("44{refused}")
  expect shows(screen, "4 step", 0, 37) and not screen.contains("…")
  expect screen.contains("no way across from beat {refused}, so the band still comes in on beat 4.")

  next = each("h", "r", "u", "w", "7")
  expect screen_after("44{refused}{next}") == screen_after("44{next}")
}

test "the couples and their change of partners take no notice of the band's beat" {
  var evening = Evening {}
  before = evening.press("5")
  chosen = evening.press("3")
  expect shows(chosen, "3 turn", 0, 21) and chosen.contains("partners in 8 beats")

  // She and her marks are above these rows of the floor, and the couples are in them.
  expect chosen.lines()[9..18] == before.lines()[9..18]

  _ = evening.follow_hints()
  expect evening.screen().contains("Delivered in 21 beats. Nobody could do it in fewer!")
}

test "the programme keeps the chosen beat, unless it begins a room" {
  var evening = Evening {}
  chosen = evening.press("32")
  expect shows(chosen, "2 step", 0, 35)
  expect evening.press(each("0", "8", "9", "p\r", "pe4\x1b\r")) == chosen
  expect shows(evening.press("p3"), "1 glide", 0, 15)
}

test "the verdict on a slower crossing names the best from the chosen beat" {
  var evening = Evening {}
  _ = evening.press("\r2ws")
  _ = evening.follow_hints()
  expect evening.screen().contains("It can be done in 12.")
}

test "a crossing from beat 2 has its own best, goes on to beat 1 of the next room, and isn't recorded" {
  var evening = Evening {}
  expect shows(evening.press("\r2"), "2 step", 0, 12)
  expect evening.press("ddwwdddddssd")
    .contains("Delivered in 12 beats. Nobody could do it in fewer!")

  next = evening.press("\r")
  expect next.starts_with("2. The Long Gallery") and shows(next, "1 glide", 0, 23)
  expect not evening.press("p").contains("♥")
}

test "a quicker crossing from another beat leaves the programme's best alone" {
  expect screen_after("1{anteroom_route}r2ddwwdddddssdp") == screen_after("1{anteroom_route}p")
}

test "an encore from another beat may take over 40, and doesn't count as delivered" {
  var evening = Evening {}
  evening.app.begin(:encore(15))
  begun = evening.screen()
  expect shows(begun, "1 step", 0, 38) and shows(evening.press("7"), "7 step", 0, 86)

  _ = evening.follow_hints()
  expect evening.screen().contains("Delivered in 86 beats. Nobody could do it in fewer!")
  expect evening.press("p").contains("0 encores delivered") and not evening.screen().contains("♥")
  expect evening.press("e15\r") == begun
}
