// Reads back what a player sees on a terminal, for the other tests.
import colors { ColorSupport }
import extra/tui { Color, Frame, Style }

// Returns what these bytes leave on a terminal of 80 by 24.
pub fn shown(output: [u8]) -> Frame {
  var pane = tui.Pane.new(80, 24, 0)
  _ = pane.push(output)
  pane.frame(0)
}

// Returns the style of each run of characters that has this text in it.
pub fn styles_of(frame: Frame, text: Str) -> List<Style> {
  frame.runs().flat_map(row => row.filter(run => run.text.contains(text)).map(run => run.style))
}

// Returns the frame in the colors that such a terminal is sent.
pub fn shown_with(support: ColorSupport, frame: Frame) -> Frame {
  var display = tui.Display.new(tui.Modes { palette: support })
  shown(display.draw(frame).bytes)
}

pub fn style_at(frame: Frame, column: Size, row: Size) -> Style {
  frame.runs()[row].flat_map(run => List.filled(run.text.char_count(), run.style))[column]
}

// How a terminal shows the 16 colors. Both of these brighten bold text.
data Monitor { rgb: [u32; 16], background_count: Size }

const xterm = Monitor {
  rgb: [
    0x000000, 0xcd0000, 0x00cd00, 0xcdcd00, 0x0000ee, 0xcd00cd, 0x00cdcd, 0xe5e5e5,
    0x7f7f7f, 0xff0000, 0x00ff00, 0xffff00, 0x5c5cff, 0xff00ff, 0x00ffff, 0xffffff,
  ],
  background_count: 16,
}

// It has no bright backgrounds, and shows the plain ones in their place.
const linux_console = Monitor {
  rgb: [
    0x000000, 0xaa0000, 0x00aa00, 0xaa5500, 0x0000aa, 0xaa00aa, 0x00aaaa, 0xaaaaaa,
    0x555555, 0xff5555, 0x55ff55, 0xffff55, 0x5555ff, 0xff55ff, 0x55ffff, 0xffffff,
  ],
  background_count: 8,
}

fn number_of(color: Color) -> Int {
  if color is :numbered(number) { return number }
  [Color.black, :red, :green, :yellow, :blue, :magenta, :cyan, :white].find(color)
    else panic("{color} isn't one of the 16")
}

// One of the 16 looks like its bright form wherever the Linux console has it as a background.
pub fn look_alike(a: Color, b: Color, support: ColorSupport) -> Bool {
  if support is :ansi16 { number_of(a) % 8 == number_of(b) % 8 } else { a == b }
}

fn luminance(rgb: u32) -> F64 {
  [(16, 0.2126), (8, 0.7152), (0, 0.0722)].sum(
    ((shift, weight)) => weight * colors.srgb_to_linear(F64((rgb >> shift) & 0xff) / 255.0)
  )
}

// WCAG's ratio, which runs from 1 for the same brightness to 21 for black on white.
fn Monitor.contrast(self, style: Style) -> F64 {
  text = luminance(@rgb[number_of(style.color) | if style.bold { 8 } else { 0 }]) + 0.05
  behind = luminance(@rgb[number_of(style.background) % @background_count]) + 0.05
  max(text / behind, behind / text)
}

// The faintest mark in 256 colors, a ~ in the chaperone's gaze, has 1.8.
const min_contrast = 2.5

// Every character gets to the terminal, and none has the color of its background. With 16 colors,
// each stands out from it too, except for the parquet's dots, which are meant to be faint.
pub fn expect_legible(frame: Frame, support: ColorSupport) {
  seen = shown_with(support, frame)
  expect seen.text().trim_end() == frame.text().trim_end()
  for row in seen.runs() {
    for run in row {
      if run.text.is_blank() or run.style.background is :usual { continue }
      expect run.style.color != run.style.background
      if support is :ansi16 and not run.text.chars.all(symbol => symbol is ' ' | '.') {
        expect min(xterm.contrast(run.style), linux_console.contrast(run.style)) >= min_contrast
      }
    }
  }
}
