// What's said beside and below the floor. The floor itself is tested in board.tests.
import ./app { App }
import ./evening { Evening, anteroom_route, errands, screen_after }
import ./floor { Floor }
import ./helpers { ferry_room }
import ./programme { Errand }
import ./route { Ballroom }

test "a misstep is explained, and can be undone" {
  expect screen_after("1w").contains("You broke step: a glide goes only the way that you face")
  expect screen_after("1d ").contains("You broke step: nobody was offering a hand")
  expect screen_after(each("1d u", "1dw\x7f", "1dwsrd")) == screen_after("1d")
}

test "the open floor and the chaperone each have their own words" {
  expect screen_after("3ddd").contains("You broke step: nobody crosses the open floor alone")
  expect screen_after("6ddwdwddd").contains("You broke step: the chaperone spots the note")
}

test "a dead end is pointed out" {
  expect screen_after("1dwww").contains("There's no safe glide from here")
  expect screen_after("1dwwwh").contains("Take back 1 beat.")
}

test "a hand that would only bring her back says so" {
  expect screen_after("3dwsssd    ").contains("to set you down here again")
}

test "a lead who withholds his hand says why" {
  var blocked = ferry_room()
  blocked.floor = Floor.parse(".~~~..\n.~~~..\n..#~..\n*.....")
  errand = Errand { title: "", advice: "", note: "", ballroom: Ballroom.new(blocked) }
  var evening = Evening { app: App.new([errand]) }
  expect evening.press("\rssd")
    .contains("Anton offers no hand: in the figure ahead, a wall or a pillar is in the way.")
}

test "the dance card spells out each figure, and counts down to the change of partners" {
  before = screen_after("5dswswda")
  expect before.contains("Emil & Klara, in 8") and before.contains("+Ivo & Rosa, in 4")
  expect before.contains("↑ ⇐ ⇐ ← ↓ ⇒ ⇒ →") and before.contains("partners in 1 beat")

  after = screen_after("5dswswdad")
  expect after.contains("+Ivo & Klara, in 8") and after.contains("Emil & Rosa, in 4")
  expect after.contains("partners in 8 beats")
}

test "a hint lasts until the next key" {
  expect screen_after("1h").contains("Hint: press →. You can be there in 13 beats.")
  expect not screen_after(each("1hd", "1dhu", "1hr")).contains("Hint")
}

test "a delivered note is read, and Enter goes on to the next room" {
  expect screen_after("1{anteroom_route}")
    .contains("Delivered in 13 beats. Nobody could do it in fewer!")
  expect screen_after("1{anteroom_route}").contains("I have saved you a dance.")
  expect screen_after("1{anteroom_route}\r").contains("2. The Long Gallery")
}

test "the whole evening can be played by the hints on the screen, and always fits 80 by 24" {
  var evening = Evening {}
  for errand in errands {
    _ = evening.press("\r")
    expect evening.follow_hints().size == errand.ballroom.route.size
    expect evening.screen().contains(errand.note)
  }

  expect evening.press("\r").count("♥ in") == 7
}

test "encore 2 is crossed by the hints in the beats shown, with a hand, and Enter begins encore 3" {
  var evening = Evening {}
  evening.app.begin(:encore(2))
  best = evening.app.errand().ballroom.route.size
  expect 15 <= best <= 40 and evening.screen().contains("0 beats danced, {best} at best")

  expect evening.follow_hints().has(' ')
  delivered = evening.screen()
  expect delivered.contains("Delivered in {best} beats. Nobody could do it in fewer!")
  expect delivered.contains(evening.app.errand().note) and not evening.app.errand().note.is_blank()

  expect evening.press("\r").starts_with("Encore 3 ")
}
