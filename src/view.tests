// A Session runs the view with no terminal.
import ./programme

const anteroom_route = "dwswwdddddssd"

fn render(edit session: ui.Session, edit app: App) -> Text {
  session.render((edit provider) => with ui.View = edit provider { show(edit app) }).text()
}

// Returns the text on the screen after these keys are typed in the room of that number.
fn screen_after(keys: Str, number: Size = 1) -> Text {
  var app = App.new(programme.errands()), session = ui.Session.new((80, 24))
  app.begin(number - 1)
  session.send_keys(keys)
  render(edit session, edit app)
}

test "each arrow or letter spends one beat, and other keys spend none" {
  expect screen_after(each("", "x\r\t")).contains("[1 glide]")
  expect screen_after(each("dwas", "\x1b[C\x1b[A\x1b[D\x1b[B"))
    .contains("4 beats danced, 13 at best")
  expect screen_after("dwas") == screen_after("\x1b[C\x1b[A\x1b[D\x1b[B")
  expect screen_after("dwas").contains("[5 glide]")
}

test "a misstep is explained, and can be undone" {
  expect screen_after("w").contains("You broke step: a glide goes only the way that you face")
  expect screen_after("d ").contains("You broke step: nobody was offering a hand")
  expect screen_after(each("d u", "dw\x7f", "dwsrd")) == screen_after("d")
}

test "a hint lasts until the next key" {
  expect screen_after("h").contains("Hint: press →. You can be there in 13 beats.")
  expect not screen_after(each("hd", "dhu", "hr")).contains("Hint")
}

test "a dead end is pointed out" {
  expect screen_after("dwww").contains("There's no safe glide from here")
  expect screen_after("dwwwh").contains("Take back 1 beat.")
}

test "a delivered note is read, and Enter goes on to the next room" {
  expect screen_after(anteroom_route)
    .contains("Delivered in 13 beats. Nobody could do it in fewer!")
  expect screen_after(anteroom_route).contains("I have saved you a dance.")
  expect screen_after("{anteroom_route}\r").contains("2. The Long Gallery")
}

test "Space takes an offered hand" {
  expect screen_after("dwsssd", 3).contains("Gustav offers his hand")
  expect screen_after("dwsssd ", 3).contains("Gustav carries you for 3 more beats")
}

test "the dance card spells out each figure, and counts down to the change of partners" {
  before = screen_after("dswswda", 5)
  expect before.contains("Emil & Klara, in 8") and before.contains("+Ivo & Rosa, in 4")
  expect before.contains("↑ ⇐ ⇐ ← ↓ ⇒ ⇒ →") and before.contains("New partners in 1 beat")

  after = screen_after("dswswdad", 5)
  expect after.contains("+Ivo & Klara, in 8") and after.contains("Emil & Rosa, in 4")
  expect after.contains("New partners in 8 beats")
}

test "the programme begins any room, and keeps the crossing that was interrupted" {
  expect screen_after("p7").contains("7. The Grand Ballroom")
  expect screen_after(each("p", "p8", "p0")).contains("W A L T Z")
  expect screen_after("dwpdd\r") == screen_after("dw")
}

test "the programme shows the best crossing of each room" {
  slower = "dddssdddwwssaddww"
  expect not screen_after("p").contains("♥")
  expect screen_after("{slower}p").contains("♥ in {slower.size}, 13 at best")
  expect screen_after(each("{slower}r{anteroom_route}p", "{anteroom_route}r{slower}p"))
    .contains("♥ in 13,")
}
