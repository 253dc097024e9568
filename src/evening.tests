// Plays the game by its keys and reads its screen, with no terminal, for the other tests.
import colors { ColorSupport }
import extra/term_ui as ui
import extra/tui { Frame }
import ./app { App }
import ./dance { Action }
import ./helpers { errands }
import ./palette { Palette }
import ./view

// These keys are a best crossing of room 1.
pub const anteroom_route = "dwswwdddddssd"

// It begins as the game does, at the programme.
pub data Evening {
  app: App = App.new(errands),
  session: ui.Session = ui.Session.new((80, 24)),
  support: ColorSupport = :ansi256,
}

pub fn Evening.frame(edit self) -> Frame {
  @session.render((edit provider) => with ui.View = edit provider {
    view.show(edit @app, Palette(@support))
  })
}

pub fn Evening.screen(edit self) -> Text { @frame().text() }

// Returns the screen after these keys. As in main, Esc and a quick second key are two keys. It
// doesn't go through keyboard.stet, so the keys that need that are tested in main.tests.
pub fn Evening.press(edit self, keys: Str) -> Text {
  @session.send_keys(keys, uses_alt: false)
  @screen()
}

// Returns the screen after these keys are pressed in a new evening.
pub fn screen_after(keys: Str) -> Text {
  var evening = Evening {}
  evening.press(keys)
}

// `name` is what a hint calls the key.
pub data DanceKey { letter: Str, arrow: Str, name: Str }

pub table key_for(action: Action) -> DanceKey {
  :go(:north) => DanceKey { letter: "w", arrow: "\x1b[A", name: "↑" }
  :go(:east)  => DanceKey { letter: "d", arrow: "\x1b[C", name: "→" }
  :go(:south) => DanceKey { letter: "s", arrow: "\x1b[B", name: "↓" }
  :go(:west)  => DanceKey { letter: "a", arrow: "\x1b[D", name: "←" }
  :take_hand  => DanceKey { letter: " ", arrow: " ", name: "Space" }
}

// Dances the best crossing, from the entrance.
pub fn Evening.deliver(edit self) {
  _ = @press(@app.ballroom.route.map(action => "{key_for(action).letter}").join(""))
  expect @app.crossing.is_delivered()
}

// Asks for a hint and does as the screen says, for as long as there's a way on. Returns the keys
// that it was told to press. Nothing may be cut off on the way.
pub fn Evening.follow_hints(edit self) -> Text {
  expect not @screen().contains("…")

  var pressed = ""
  while @app.crossing.hint() is some(:play(action, _)) {
    key = key_for(action)
    expect @press("h").contains("Hint: press {key.name}")
    expect not @press(key.letter).contains("…")
    pressed.add(key.letter)
  }

  pressed
}

// Whether the bar marks that beat, and the heading has those counts.
pub fn shows(screen: Str, marked: Str, danced: Int, best: Int) -> Bool {
  screen.lines()[0].ends_with(" {danced.with_noun("beat", "beats")} danced, {best} at best")
    and screen.lines()[1].contains("[{marked}]")
}

pub fn asks_to_quit(screen: Str) -> Bool {
  screen.contains("Nothing is saved") and screen.contains("y to quit") and not screen.contains("…")
}
