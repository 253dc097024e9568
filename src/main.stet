// Checks the ballrooms, and then runs the game on the terminal until the player quits.
import cli
import io
import screen_io { ScreenIo }
import terminal
import extra/term_ui as ui
import ./app { App }
import ./encore { Number }
import ./keyboard { Keyboard }
import ./palette { Palette }
import ./programme
import ./view

// Waltz in Seven: carry a note across the ballroom without breaking step.
data Options {
  encore: Number?,  // start in encore N, from 1 to 999
}

Options is cli.Cli { encore as "--encore N" }

// How long the program has to finish after a signal such as SIGTERM.
const time_to_stop = 5s

// Takes over the terminal, runs the view until it ends, and then puts the terminal back.
fn run_on_screen(edit app: App) -> ui.Ending {
  (ending, received) = terminal.full_screen(time_to_stop, screen => with ScreenIo = screen.io() {
    // No key needs Alt, so Esc and a quick second key are two keys.
    // A paste comes whole, so that no part of a long one passes for a number.
    options = ui.Options { uses_mouse: false, uses_alt: false, max_paste_bytes: Size.largest() }
    palette = Palette(ScreenIo.palette())
    with ScreenIo = Keyboard {} {
      ui.run(edit app, options, (edit draft, edit provider) => with ui.View = edit provider {
        view.show(edit draft, palette)
      })
    }
  })

  // If a signal stopped the program, it exits by that signal once main has returned.
  if received is some(signal) { Signals.exit_with_signal(signal) }
  ending
}

fn main() -> u8 {
  options = cli.read<Options>("waltz") catch e { return cli.report(e) }
  var app = App.new(programme.errands())
  if options.encore is some(number) { app.begin(:encore(number)) }
  ending = run_on_screen(edit app) catch e {
    return io.report(1, "waltz: can't use the terminal: {e}")
  }

  match ending {
    :quit => 0
    :interrupted => 130  // as a shell reports Ctrl-C
  }
}
