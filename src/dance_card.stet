// The card beside the floor, which spells out each figure so that the player can plan ahead.
import extra/term_ui as ui
import extra/tui { Color, Run, Style }
import ./board
import ./figure { Figure }
import ./palette { Palette, chaperone_color, muted }
import ./room { Room }
import ./words

pub fn show(room: Room, beat: Int, palette: Palette) {
  ui.column(width: :fixed(25), padding: (0, 1), () => {
    for index, couple in room.couples {
      hand = if room.lead_at(index, beat).is_gallant { "+" } else { "" }
      entry(
        "{hand}{words.couple_name(room, index, beat)}",
        couple.figure,
        beat,
        palette.couple_color(index),
      )
    }

    if room.chaperone is some(chaperone) {
      entry("The chaperone", chaperone, beat, chaperone_color)
    }

    if room.exchange is some(exchange) {
      interval = room.beats_between_changes(exchange)
      first = room.couples[exchange.first].partner
      second = room.couples[exchange.second].partner
      ui.text("{first} and {second} change partners in {words.beats(interval - beat % interval)}")
    }

    if not room.couples.is_empty() { ui.label("") }
    ui.text(
      "@ you: arrows or w a s d\no safe   × breaks step\n⇒ glide  → step  ► turn",
      style: muted,
    )
  })
}

// Shows who dances the figure, and below that its moves, with the next one picked out.
fn entry(dancers: Str, figure: Figure, beat: Int, color: Color) {
  ui.label("{dancers}, in {figure.beats}", style: Style { color, bold: true })

  var runs = List<Run>()
  for index, move in figure.moves {
    runs.push(Run {
      text: "{board.arrow(move)} ",
      style: Style { color, reverse: index == beat % figure.beats },
    })
  }

  ui.styled_text(runs, wraps: false)
}
