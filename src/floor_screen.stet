// The screen of a crossing: the heading, the bar, the floor with its dance card, and what's said.
import extra/term_ui as ui
import extra/tui { Run, Style }
import ./app { App }
import ./board
import ./crossing { Crossing }
import ./dance_card
import ./palette { Palette, danger_color, gold, heading, muted, safe_color }
import ./words

pub fn show(app: App, palette: Palette) {
  errand = app.errand()
  ui.row(() => {
    title: Text = if app.current is :room(index) {
      "{index + 1}. {errand.title}"
    } else {
      errand.title
    }

    ui.label(title, style: heading)
    ui.spacer()
    ui.label("{words.beats(app.crossing.guest.beat)} danced, {app.ballroom.route.size} at best")
  })

  bar_line(app.crossing)
  ui.row(gap: 1, () => {
    floor_panel(app.crossing, palette)
    dance_card.show(app.crossing.room, app.crossing.guest.beat, palette)
  })

  status(app)
  ui.spacer()
  if app.crossing.is_unstarted() {
    ui.label("Press 1 to 7 to choose the beat on which the band comes in.", style: muted)
  }

  if not app.crossing.is_delivered() { ui.text(errand.advice, style: muted) }
}

// Shows the seven beats, and picks out the one that the next key spends.
fn bar_line(crossing: Crossing) {
  var runs = List<Run>()
  for index, footwork in crossing.room.bar {
    runs.push(
      if index + 1 == crossing.room.next_bar_beat(crossing.guest.beat) {
        Run { text: "[{index + 1} {footwork.name}]", style: Style { ..heading, reverse: true } }
      } else {
        Run { text: " {index + 1} {footwork.name} " }
      }
    )
  }

  ui.styled_text(runs, wraps: false)
}

fn floor_panel(crossing: Crossing, palette: Palette) {
  (columns, rows) = board.size(crossing.room.floor)
  ui.panel("", width: :fixed(columns + 2), height: :fixed(rows + 2), () => {
    ui.canvas((edit frame) => frame.put_frame(0, 0, board.picture(crossing, palette)))
  })
}

fn status(app: App) {
  if app.crossing.is_delivered() {
    ui.text(words.verdict(app.crossing.guest.beat, app.ballroom.route.size), style: Style {
      color: safe_color,
    })

    ui.text("The note says: “{app.errand().note}”", style: heading)
    ui.text(words.way_on(app.current, is_last: app.next_place() is none))
  } else if app.remark is some(:hint(hint)) {
    ui.text(words.hint_text(hint), style: Style { color: gold })
  } else if app.remark is some(:no_way_from(refused)) {
    ui.text(words.refusal(refused, app.crossing.room.first_beat), style: Style {
      color: danger_color,
    })
  } else {
    color = if app.crossing.misstep is not none { danger_color } else { :usual }
    ui.text(words.prompt(app.crossing), style: Style { color, bold: true })
  }
}
