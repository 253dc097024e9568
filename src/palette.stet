// All of the game's colors, for each kind of terminal, and the styles that its screens share.
import colors { ColorSupport }
import extra/tui { Color, Style }

// These need no 16-color form. Such a terminal is sent the nearest of its own, which is named
// beside each, and board.tests checks that those still stand out wherever they're used on the
// floor.
pub const ink: Color = :numbered(16)              // black
pub const ivory: Color = :numbered(231)           // bright white
pub const gold: Color = :numbered(220)            // bright yellow
pub const gaze_background: Color = :numbered(88)  // red
pub const safe_color: Color = :numbered(120)      // bright green
pub const danger_color: Color = :numbered(210)    // bright red

// The chaperone and her gaze are a danger too, so no couple may have a color like this one.
pub const chaperone_color = danger_color

pub const heading = Style { color: gold, bold: true }
pub const muted = Style { dim: true }

// `shades` are the backgrounds of the light and the dark tiles.
pub data Paint { color: Color, shades: [Color; 2] }

pub data Palette {
  parquet: Paint,
  open_floor: Paint,
  goal: Paint,
  pillar: Paint,
  couples: [Color; 3],
  ride: Color,           // the guest while she's carried, and where she'll be set down
  behind_marks: Color?,  // If it's none, a mark has the background of its tile.
  has_bold_dancers: Bool,
}

const full = Palette {
  parquet: Paint { color: :numbered(239), shades: [:numbered(237), :numbered(235)] },
  open_floor: Paint { color: :numbered(26), shades: [:numbered(18), :numbered(17)] },
  goal: Paint { color: :numbered(225), shades: [:numbered(162), :numbered(162)] },
  pillar: Paint { color: :numbered(247), shades: [:numbered(237), :numbered(235)] },
  couples: [:numbered(117), :numbered(183), :numbered(215)],
  ride: gold,
  behind_marks: none,
  has_bold_dancers: true,
}

const gray: Color = :numbered(8)
const bright_yellow: Color = :numbered(11)
const bright_magenta: Color = :numbered(13)
const bright_cyan: Color = :numbered(14)
const bright_white: Color = :numbered(15)

// The nearest of 16 to each color in `full` won't do, since a mark and its tile can come out alike.
const sixteen = Palette {
  parquet: Paint { color: gray, shades: [:black, :black] },
  open_floor: Paint { color: :white, shades: [:blue, :blue] },
  goal: Paint { color: bright_white, shades: [:magenta, :magenta] },
  pillar: Paint { color: gray, shades: [:black, :black] },
  couples: [bright_cyan, bright_magenta, bright_yellow],  // Red is the chaperone's.
  ride: :yellow,
  behind_marks: :black,     // No other background sets off all of their colors.
  has_bold_dancers: false,  // These terminals show bold black as gray.
}

pub fn Palette.new(support: ColorSupport) -> Palette {
  if support is :ansi16 { sixteen } else { full }
}

pub fn Palette.couple_color(self, couple: Size) -> Color { @couples[couple % @couples.size] }
