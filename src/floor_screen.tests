// What's said beside and below the floor. The floor itself is tested in board.tests.
import ./evening { Evening, anteroom_route, screen_after, shows }
import ./floor { Floor }
import ./helpers { errands, ferry_room }
import ./programme { Errand }
import ./route { Ballroom }

test "a misstep is explained, and can be undone" {
  expect screen_after("1w").contains("You broke step: a glide goes only the way that you face")
  expect screen_after("1d ").contains("You broke step: nobody was offering a hand")
  expect screen_after(each("1d u", "1dw\x7f", "1dwsrd")) == screen_after("1d")
}

test "a couple that's in the way is named, as it is after any change of partners" {
  var evening = Evening {}
  first = evening.press("2ddd")
  expect first.contains("You broke step: Anton & Berta are in the way. Press u to take it back.")
  expect first.contains(" 2 beats danced")

  changed = evening.press("p5dswswdadssws")
  expect changed.contains("Ivo & Klara are in the way") and changed.contains(" 11 beats danced")
}

test "the open floor and the chaperone each have their own words" {
  expect screen_after("3ddd").contains("You broke step: nobody crosses the open floor alone")
  expect screen_after("6ddwdwddd").contains("You broke step: the chaperone spots the note")
}

test "a dead end is pointed out" {
  expect screen_after("1dwww").contains("There's no safe glide from here")
  expect screen_after("1dwwwh").contains("Take back 1 beat.")
}

test "a hand is a way on when no step is safe, and any dance key ends the ride" {
  var evening = Evening {}
  lines = evening.press("4wwdw").lines()
  at = lines.find("There's no safe glide from here.") else panic("it says more, or less")
  expect lines[at + 1] == "Gustav offers his hand, to set you down at ◎. Space takes it."
  expect evening.press(" ").contains("Gustav carries you for 1 more beat. Press Space.")
  expect shows(evening.press("a"), "7 step", 6, 21) and evening.app.crossing.guest.held is none
}

test "a hand that would only bring her back says so" {
  expect screen_after("3dwsssd    ").contains("to set you down here again")
}

test "a lead who withholds his hand says why" {
  var blocked = ferry_room()
  blocked.floor = Floor.parse(".~~~..\n.~~~..\n..#~..\n*.....")
  errand = Errand { title: "", advice: "", note: "", ballroom: Ballroom.new(blocked) }
  var evening = Evening { app: App.new([errand]) }
  expect evening.press("\rssd")
    .contains("Anton offers no hand: in the figure ahead, a wall or a pillar is in the way.")
}

test "the dance card spells out each figure, and counts down to the change of partners" {
  before = screen_after("5dswswda")
  expect before.contains("Emil & Klara, in 8") and before.contains("+Ivo & Rosa, in 4")
  expect before.contains("↑ ⇐ ⇐ ← ↓ ⇒ ⇒ →") and before.contains("partners in 1 beat")

  after = screen_after("5dswswdad")
  expect after.contains("+Ivo & Klara, in 8") and after.contains("Emil & Rosa, in 4")
  expect after.contains("partners in 8 beats")
}

test "a hint lasts until the next key" {
  expect screen_after("1h").contains("Hint: press →. You can be there in 13 beats.")
  expect not screen_after(each("1hd", "1dhu", "1hr")).contains("Hint")
}

test "a hint outlasts a look at the programme, and none is given after a misstep" {
  var evening = Evening {}
  hinted = evening.press("1dh")
  expect hinted.contains("Hint: press ↑. You can be there in 12 beats.")
  expect evening.press("p\r") == hinted

  broken = evening.press(" h")
  expect broken.contains("You broke step: nobody was offering a hand.")
  expect not broken.contains("Hint")
}

test "a delivered note is read, and Enter goes on to the next room" {
  expect screen_after("1{anteroom_route}")
    .contains("Delivered in 13 beats. Nobody could do it in fewer!")
  expect screen_after("1{anteroom_route}").contains("I have saved you a dance.")
  expect screen_after("1{anteroom_route}\r").contains("2. The Long Gallery")
}

test "a delivery can be taken back, and its best stays in the programme" {
  var evening = Evening {}
  delivered = evening.press("1{anteroom_route}")
  expect delivered.contains("“I have saved you a dance.”\nPress Enter to carry the reply.")

  undone = evening.press("u")
  expect shows(undone, "6 step", 12, 13) and not undone.contains("Delivered")
  expect evening.press("p").contains("The Anteroom            ♥ in 13, 13 at best")
  expect evening.press("\rd") == delivered and delivered.contains("Delivered in 13 beats.")
}

test "after room 7 the band goes home, and the delivered floor is kept behind the programme" {
  var evening = Evening {}
  _ = evening.press("7")
  _ = evening.follow_hints()
  delivered = evening.screen()
  expect delivered.contains("Delivered in 29 beats.")
  expect delivered.contains("The answer is yes, and the band goes home. Press Enter.")
  expect evening.press("\r").contains("W A L T Z")
  expect evening.press("\r") == delivered
}

test "each encore but the last leads to the next" {
  (number, way_on) = each(
    (998, "Press Enter for the next encore."),
    (999, "The band knows no more encores. Press Enter."),
  )

  var evening = Evening {}
  _ = evening.press("e{number}\r")
  evening.deliver()
  expect evening.screen().contains(way_on)
}

test "the whole evening can be played by the hints on the screen, and always fits 80 by 24" {
  var evening = Evening {}
  for errand in errands {
    _ = evening.press("\r")
    expect evening.follow_hints().size == errand.ballroom.route.size
    expect evening.screen().contains(errand.note)
  }

  expect evening.press("\r").count("♥ in") == 7
}

test "encore 2 is crossed by the hints in the beats shown, with a hand, and Enter begins encore 3" {
  var evening = Evening {}
  evening.app.begin(:encore(2))
  best = evening.app.errand().ballroom.route.size
  expect 15 <= best <= 40 and evening.screen().contains("0 beats danced, {best} at best")

  expect evening.follow_hints().has(' ')
  delivered = evening.screen()
  expect delivered.contains("Delivered in {best} beats. Nobody could do it in fewer!")
  expect delivered.contains(evening.app.errand().note) and not evening.app.errand().note.is_blank()

  expect evening.press("\r").starts_with("Encore 3 ")
}
