// How the screens fit terminals of each size and kind.
import colors { ColorSupport }
import ./evening { Evening, key_for, screen_after }
import ./helpers { all_places, errands }
import ./screens

test "every encore fits 80 by 24, on every beat of its best crossing" {
  var evening = Evening {}
  evening.app.begin(:encore(each(1..=999)))
  var screen = evening.screen()
  for action in copy evening.app.errand().ballroom.route {
    expect not screen.contains("…") and screen.contains("q quit")
    screen = evening.press(key_for(action).letter)
  }

  expect not screen.contains("…") and screen.contains("Nobody could do it in fewer!")
}

test "every room and encore fits 80 by 24 while the choice is open, whichever beat is asked for" {
  var evening = Evening {}
  evening.app.begin(each(all_places))
  advice = evening.app.errand().advice
  for key in "1234567".chars {
    screen = evening.press("{key}")
    expect screen.contains("Press 1 to 7")
      and screen.contains("q quit")
      and not screen.contains("…")
    expect screen.words().list().join(" ").contains(advice)
  }
}

test "a small screen says what size is needed, and the keys still work" {
  var evening = Evening {}
  expect not evening.press("7").contains("80 by 24")
  evening.session.resize(each((70, 20), (79, 24), (80, 23), (200, 5), (20, 50), (20, 4)))
  expect evening.screen().contains("needs 80 by 24")
  expect evening.press(each("w", "wp", "wpe")).contains("needs 80 by 24")

  evening.session.resize(each((80, 24), (120, 40)))
  expect not evening.screen().contains("80 by 24") and evening.app.crossing.guest.beat == 1
}

test "a beat that's danced on a small screen is shown once it's enlarged" {
  var evening = Evening {}
  _ = evening.press("7")
  evening.session.resize(each((70, 20), (1, 1), (0, 0)))
  _ = evening.press("w")
  evening.session.resize((80, 24))
  expect evening.screen() == screen_after("7w") and evening.screen().contains("1 beat danced")
}

test "every screen of the evening can be read with 256 colors, 16 or none, hints and all" {
  var evening = Evening { support: each(ColorSupport.ansi256, :ansi16, :no_color) }
  for index, errand in errands {
    crossing = errand.ballroom.route.map(action => "{key_for(action).letter}h")
    for keys in ["{index + 1}"] + crossing + ["p"] {
      _ = evening.press(keys)
      screens.expect_legible(evening.frame(), evening.support)
    }
  }

  expect evening.app.best_beats.size == 7
}
