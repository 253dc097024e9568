// The programme, which lists the rooms, and where an encore's number is entered.
import extra/term_ui as ui
import extra/tui { Run, Style }
import ./app { App, Place }
import ./encore { last_number }
import ./number_entry { NumberEntry }
import ./palette { danger_color, heading, muted }
import ./programme { Errand }

const introduction = """
  The band plays seven beats to the bar. Carry a note across the floor
  without breaking step. Each arrow key spends one beat, which demands

    a glide   two tiles, the way that you face,
    a step    one tile in any direction, without turning, or
    a turn    a quarter to either side, in place.
  """

const marks = """
  • a couple's track             ◇ where its figure begins and ends
  ◎ where a hand sets you down   ! where the chaperone looks next
  """

pub fn show(app: App, max_width: Size) {
  ui.column(width: :at_most(max_width), height: :fill, padding: (4, 0), () => {
    page(app)

    // The screen has no row to spare, so this notice takes the gap above the number.
    if app.scene is :number_entry(entry) and entry.follows_bad_paste {
      ui.label("Only a number can be pasted.", style: Style { color: danger_color })
    } else {
      ui.label("")
    }

    if app.scene is :number_entry(entry) {
      entry_line(app, entry)
    } else {
      ui.label(
        "Press Enter to dance, a number to begin that room, or e for an encore.",
        style: muted,
      )
    }
  })
}

fn page(app: App) {
  ui.column(gap: 1, () => {
    ui.label("♪  W A L T Z   I N   S E V E N  ♪", style: heading)
    ui.text(introduction)
    ui.text(marks)
    ui.column(() => {
      for index, errand in app.errands { errand_line(app, "{index + 1}", :room(index), errand) }

      ui.label(
        "  e  {app.encores_delivered().with_noun("encore", "encores")} delivered this evening"
      )
      if app.last_encore is some(last) { errand_line(app, " ", :encore(last.number), last.errand) }
    })
  })
}

fn errand_line(app: App, key: Str, place: Place, errand: Errand) {
  record = app.best_beats.get(place)
      .map(best => "♥ in {best}, {errand.ballroom.route.size} at best")
    else ""
  style = if place == app.current { heading } else { Style {} }
  ui.label("  {key}  {errand.title.pad_end(24)}{record}", style: style)
}

fn entry_line(app: App, entry: NumberEntry) {
  var runs = List<Run>()
  if entry.follows_zero {
    runs.push(Run {
      text: "Encores run from 1 to {last_number}. ",
      style: Style { color: danger_color },
    })
  }

  runs.push(Run { text: "Which encore? {entry.digits}_", style: heading })
  if entry.digits.is_empty() {
    runs.push(Run { text: "   Enter alone begins {app.first_undelivered()}.", style: muted })
  }

  ui.styled_text(runs, wraps: false)
}
