// Reads back what a player sees on a terminal, for the other tests.
import extra/tui { Frame, Style }

// Returns what these bytes leave on a terminal of 80 by 24.
pub fn shown(output: [u8]) -> Frame {
  var pane = tui.Pane.new(80, 24, 0)
  _ = pane.push(output)
  pane.frame(0)
}

// Returns the style of each run of characters that has this text in it.
pub fn styles_of(frame: Frame, text: Str) -> List<Style> {
  frame.runs().flat_map(row => row.filter(run => run.text.contains(text)).map(run => run.style))
}
