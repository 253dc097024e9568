// Puts the screen together, with the notices that can go over any scene, and then takes the keys.
import extra/term_ui as ui
import extra/tui { Style }
import ./app { App }
import ./floor_screen
import ./keys
import ./palette { Palette, danger_color, heading }
import ./programme_screen

const min_columns = 80
const min_rows = 24

pub fn show(edit app: App, palette: Palette) {
  // The game never ends with something to lose, unless the player was asked and pressed y.
  claim before ui.quit() {
    App.try_to_quit returned :quit_now
      or (old app.shows_quit_question and ui.is_pressed(:char('y')) returned true)
  }

  ui.with_size((columns, rows) => {
    if columns < min_columns or rows < min_rows { size_notice(columns, rows) }
    if app.scene is :floor {
      floor_screen.show(app, palette)
    } else {
      programme_screen.show(app, max_width: min_columns)
    }

    ui.key_help()
  })

  if app.shows_quit_question { quit_question() }
  keys.handle(edit app)
}

// It takes the row that lists the keys. As an overlay, it shows however small the screen is.
fn quit_question() {
  ui.overlay(:bottom_left, () => {
    ui.text(" Quit? Nothing is saved. Press y to quit, or any other key to stay. ", style: Style {
      ..heading,
      reverse: true,
    })
  })
}

// It goes above as much of the game as fits, which can still be played.
fn size_notice(columns: Size, rows: Size) {
  ui.text(
    "This needs {min_columns} by {min_rows}, and the terminal is {columns} by {rows}.",
    style: Style { color: danger_color, bold: true },
  )
}
