// Types into the built program, PROGRAM, on a terminal of its own, and checks what it draws.
import exec
import net
import tasks
import extra/tui

// Plays the program's output on `screen`, which is a terminal emulator, until that shows `text`.
fn wait_for(terminal: net.Conn, edit screen: tui.Pane, text: Str) {
  while not screen.frame(0).text().contains(text) {
    output = tasks.limit_waits(10s, () => terminal.next()) catch _ { none }
    _ = screen.push(output else panic("it didn't show {text}, but {screen.frame(0).text()}"))
  }
}

// Starts the program, lets `play` type into it, and then quits it.
fn session<E>(command: exec.Command, play: fn(net.Conn, edit tui.Pane) fails E) {
  options = exec.Start {
    input: :terminal,
    output: :terminal,
    rows: 24,
    columns: 80,
    input_permit: exec.any_input(),
  }

  :started(child) = exec.start(command, options) else panic("it didn't start")
  terminal = Exec.stream(child, :input) else panic("it has no terminal")
  var screen = tui.Pane.new(80, 24, 0)
  play(terminal, edit screen)
  terminal.add("qy".bytes)  // The y is dropped if q doesn't ask first.

  // Read to the end, since it can't end while the terminal's buffer is full.
  while tasks.limit_waits(10s, () => terminal.next()) is not none {}
  if not exec.wait_for_end(child) is :exited(0) { panic("it didn't end cleanly") }
}

fn follow_hint(terminal: net.Conn, edit screen: tui.Pane, beats_left: Int) {
  terminal.add("h".bytes)
  wait_for(terminal, edit screen, "You can be there in {beats_left} beat")
  shown = screen.frame(0).text()
  for (name, key) in [("↑", "w"), ("←", "a"), ("↓", "s"), ("→", "d"), ("Space", " ")] {
    if shown.contains("Hint: press {name}") { terminal.add(key.bytes) }
  }
}

fn main() {
  program = Env.get("PROGRAM") else panic("PROGRAM isn't set")
  session("{program}", (terminal, edit screen) => {
    wait_for(terminal, edit screen, "The Anteroom")
    terminal.add("\rdwswwdddddssd".bytes)
    wait_for(terminal, edit screen, "Delivered in 13 beats")
  })

  session("{program} --encore 1", (terminal, edit screen) => {
    wait_for(terminal, edit screen, "Encore 1 ")
    for number in 2..=999 {
      asked = Clock.monotonic()
      terminal.add("pe{number}\r".bytes)
      wait_for(terminal, edit screen, "Encore {number} ")
      waited = Clock.monotonic() - asked
      if waited > 1s { panic("encore {number} took {waited} to appear") }
    }
  })

  // The first paste is longer than term_ui would take in one piece, if it were left to choose.
  session("{program}", (terminal, edit screen) => {
    wait_for(terminal, edit screen, "The Anteroom")
    terminal.add("e\x1b[200~{"4".repeat(17 << 20)}q\x1b[201~".bytes)
    wait_for(terminal, edit screen, "Only a number can be pasted.")
    terminal.add("\x1b[200~ 123\r\x1b[201~\r".bytes)
    wait_for(terminal, edit screen, "Encore 123 ")
    terminal.add("\x1b]3".bytes)
    wait_for(terminal, edit screen, "3. The Orangery")
  })

  // No crossing from any beat is longer than this one.
  session("{program} --encore 363", (terminal, edit screen) => {
    wait_for(terminal, edit screen, "36 at best")
    terminal.add("2".bytes)
    wait_for(terminal, edit screen, "no way across from beat 2")
    terminal.add("6".bytes)
    wait_for(terminal, edit screen, "394 at best")
    for left in reverse 1..=394 { follow_hint(terminal, edit screen, left) }
    wait_for(terminal, edit screen, "Delivered in 394 beats. Nobody could do it in fewer!")
  })
}
