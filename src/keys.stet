// What each key does, in each scene. Those that have a `help` are listed on the bottom row.
import extra/term_ui as ui
import extra/tui { Key }
import ./app { App }
import ./pose { Direction }
import ./room { beats_per_bar }

const direction_keys: [(Key, Char, Direction); 4] = [
  (:up, 'w', :north),
  (:left, 'a', :west),
  (:down, 's', :south),
  (:right, 'd', :east),
]

pub fn handle(edit app: App) {
  if app.shows_quit_question {
    quit_question_keys(edit app)
    return
  }

  match app.scene {
    :floor => floor_keys(edit app)
    :programme => programme_keys(edit app)
    :number_entry(_) => number_entry_keys(edit app)
  }

  if ui.is_pressed(:char('q'), help: "quit") and app.try_to_quit() is :quit_now { ui.quit() }
}

fn floor_keys(edit app: App) {
  for (arrow, letter, direction) in direction_keys {
    if ui.is_pressed(arrow) or ui.is_pressed(:char(letter)) { app.play(:go(direction)) }
  }

  for beat in 1..=beats_per_bar {
    if ui.is_pressed(:char(Char(u8('0') + u8(beat)))) { app.choose_beat(beat) }
  }

  if ui.is_pressed(:char(' '), help: "take a hand") { app.play(:take_hand) }
  if ui.is_pressed(:char('u'), help: "undo") or is_backspace_pressed() { app.take_back() }
  if ui.is_pressed(:char('r'), help: "restart") { app.restart() }
  if ui.is_pressed(:char('h'), help: "hint") { app.give_hint() }
  if ui.is_pressed(:char('p'), help: "programme") or ui.is_pressed(:escape) { app.open_programme() }
  if app.crossing.is_delivered() and ui.is_pressed(:enter) { app.go_on() }
}

fn programme_keys(edit app: App) {
  if ui.is_pressed(:enter, help: "to the floor")
      or ui.is_pressed(:escape)
      or ui.is_pressed(:char('p')) {
    app.close_programme()
  }

  if ui.is_pressed(:char('e'), help: "encore") { app.open_number_entry() }
  for index in 0..app.errands.size {
    if ui.is_pressed(:char(Char(u8('1') + u8(index)))) { app.begin(:room(index)) }
  }
}

fn number_entry_keys(edit app: App) {
  for digit in "0123456789".chars {
    if ui.is_pressed(:char(digit)) { app.edit_number(:digit(digit)) }
  }

  ui.on_event(event => {
    :paste(text) = event else return false
    app.edit_number(:paste(text))
    true
  })

  if is_backspace_pressed() { app.edit_number(:backspace) }
  if ui.is_pressed(:enter, help: "begin") { app.begin_entered() }
  if ui.is_pressed(:escape, help: "cancel") { app.open_programme() }
}

fn quit_question_keys(edit app: App) {
  if ui.is_pressed(:char('y')) { ui.quit() }
  ui.intercept_keys(event => match event {
    // The last three are left to term_ui, which interrupts, suspends and redraws.
    :key(:char('y'), :plain) | :key(:char('c' | 'z' | 'l'), :ctrl) => false
    :key(:char('[' | 'O'), :alt) => false  // These do nothing anywhere, since arrows begin so.
    :key(_, _) => {
      app.dismiss_quit_question()
      true
    }
    else => false
  })
}

// Some terminals send Backspace as Ctrl-H.
fn is_backspace_pressed() -> Bool {
  ui.is_pressed(:backspace) or ui.is_pressed(:char('h'), mods: :ctrl)
}
