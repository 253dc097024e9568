// These tests run the real main on a fake terminal. Time is simulated, so waiting takes no time.
import random
import sockets { FakeSignals }
import system { FakeEnv, FakeLog, FakeStdin, FakeStdout }
import unix { FakeTerminal }
import extra/tui { Frame }
import ./evening { Evening }
import ./helpers { errands }
import ./screens { styles_of }

with Env = FakeEnv.new(),
  Log = FakeLog.new(),
  Signals = FakeSignals.new(),
  Stdin = FakeStdin { input: [], stays_open: true },
  Stdout, Console = FakeStdout.new(),
  Terminal = FakeTerminal.new()

test "q quits, and the terminal is put back" {
  // If the q were lost, the program would rightly keep running.
  run_as_written()
  Stdin.after(1s, "\r")
  Stdin.after(2s, "q")
  expect main() == 0 and Terminal.mode is :normal
  expect Stdout.out.contains("[1 glide]")
}

test "Esc opens the programme, even if the next key is close behind it" {
  run_as_written()
  Stdin.after(1s, "\r")
  Stdin.after(2s, "\x1b")
  Stdin.after(2s + 20ms, "3")
  Stdin.after(3s, "q")

  var app = App.new(errands)
  expect run_on_screen(edit app) == :quit
  expect app.errand().title == "The Orangery"
}

const keys: List<Text> =
  ["\x1b", "\r", "\x7f", "\x1b[A", "\x1b[C"] + "wasd urhp137e0".chars.map(letter => "{letter}")

test "keys do the same however quickly they're typed" (seed: u32) {
  run_as_written()
  var app = App.new(errands), rng = random.new(seed)
  var expected = Evening {}, time = 1s
  for _ in 0..30 {
    key = keys[rng.below(keys.size)]
    time += [0ms, 20ms, 1s][rng.below(3)]
    Stdin.after(time, key)
    _ = expected.press(key)
  }

  // This quits whether or not q asks first.
  Stdin.after(time + 1s, "qy")
  _ = expected.press("qy")

  expect run_on_screen(edit app) == :quit
  expect app.current == expected.app.current and app.crossing.guest == expected.app.crossing.guest
  expect app == expected.app
}

test "Ctrl-C isn't a success" {
  run_as_written()
  Stdin.after(1s, "\x03")
  expect main() == 130
}

test "the terminal is put back after SIGTERM" {
  run_as_written()  // If the signal were lost, the program would rightly keep running.
  Signals.after(1s, :term)
  _ = main()
  expect Terminal.mode is :normal and Signals.exit_signal == :term
}

test "it says so if there's no terminal" {
  Terminal.attached = false
  expect main() == 1 and Log.lines.any(line => line.contains("can't use the terminal"))
}

test "--encore starts on that floor" {
  run_as_written()
  Env.arguments = ["--encore", each("12", "012")]
  Stdin.after(1s, "q")
  expect main() == 0
  expect Stdout.out.contains("Encore 12") and not Stdout.out.contains("W A L T Z")
}

test "--encore refuses anything but a whole number from 1 to 999, and leaves the screen alone" {
  Env.arguments =
    ["--encore"] + each([], ["0"], ["1000"], ["-1"], ["2.5"], ["two"], [""], ["1e2"], ["65537"])
  expect main() == 2
  expect Log.lines.any(line => line.contains("--encore")) and Stdout.out.is_empty()
}

test "--help names --encore and its range" {
  _ = cli.parse<Options>("waltz", ["--help"]) catch e {
    expect e.help.any(line => "{line}".contains("--encore N") and "{line}".contains("1 to 999"))
    return
  }

  panic("there was no help")
}

// Returns the screen as it was just before the program left it.
fn last_screen() -> Frame { screens.shown(Stdout.out.cut_bytes("\x1b[?1049l").0) }

test "the ♥ can be seen on a terminal of 16 colors" {
  run_as_written()
  Env.vars["TERM"] = each("xterm", "linux", "screen-256color")
  Stdin.after(1s, "1")
  Stdin.after(2s, "q")
  expect main() == 0

  [hearts] = styles_of(last_screen(), "♥♥") else panic("there's one goal")
  expect hearts.color != hearts.background
}

test "with 16 colors, no couple or track in room 7 has the chaperone's color" {
  run_as_written()
  Env.vars["TERM"] = each("xterm", "linux")
  Stdin.after(1s, "7")
  Stdin.after(2s, "q")
  expect main() == 0

  screen = last_screen()
  var dancers = List<tui.Color>()
  for face in ["+IK", " ER", "+LD", "òó"] {
    dancers.push_unique(styles_of(screen, face)[0].background)
  }

  expect dancers.size == 4

  gaze = styles_of(screen, "!")[0].color
  expect styles_of(screen, "•").all(track => track.color != gaze)
}

test "at the question about quitting, y quits with status 0 and Ctrl-C with 130" {
  run_as_written()
  (key, status) = each(("y", 0), ("\x03", 130))
  Stdin.after(1s, "1dwsq")
  Stdin.after(2s, key)
  expect main() == status and Terminal.mode is :normal
  expect last_screen().text().contains("Nothing is saved")
}

test "Ctrl-L redraws the question about quitting" {
  run_as_written()
  Stdin.after(1s, "1dq")
  Stdin.after(2s, "\x0c")
  Stdin.after(3s, "\x03")
  expect main() == 130 and Stdout.out.utf8_lossy().count("Nothing is saved") == 2
}

test "Alt with ] or P, and 3 at once, begins room 3, and q then quits" {
  run_as_written()
  Stdin.after(1s, "1")
  Stdin.after(2s, each("\x1bx3", "\x1b]3", "\x1bP3"))
  Stdin.after(2s + 250ms, "q")
  Stdin.after(3s, "\x03")
  expect main() == 0

  screen = last_screen().text()
  expect screen.starts_with("3. The Orangery")
  expect screen.contains("[1 glide]") and screen.contains("15 at best")
}

test "Alt with [ or O does nothing on its own, and the keys that begin with them still work" {
  run_as_written()
  Stdin.after(1s, "1")
  Stdin.after(2s, "\x1b[")
  Stdin.after(2s + 300ms, "\x1bO")
  Stdin.after(2s + 600ms, "\x1b[C\x1bOA\x1bOP")
  Stdin.after(3s, "\x03")
  expect main() == 130

  screen = last_screen().text()
  expect screen.contains("[3 step]") and screen.contains("2 beats danced")
}

// Returns the state after these keys are typed on the floor of room 1, with a pause before each.
fn after_typing(typed: [Text], pause: Duration) -> App {
  var app = App.new(errands)
  app.begin(:room(0))
  for index, key in typed { Stdin.after(pause * (index + 1), key) }
  Stdin.after(1m, "\x03")
  expect run_on_screen(edit app) == :interrupted
  app
}

test "Alt with any key but [ or O counts as Esc and that key, and the keys behind it aren't lost" {
  run_as_written()
  key = Char(u8(each(0x20..0x7f)))
  if key is '[' | 'O' { return }

  typed = ["d", "\x1b", "{key}", each("3", "l", "G", ">"), "\r", "w"]
  expect after_typing(typed, each(0ms, 20ms)) == after_typing(typed, 2s)
}
