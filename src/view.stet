// What the screen shows. keys.stet says what each key does.
import extra/term_ui as ui
import extra/tui { Run, Style }
import ./app { App, Place }
import ./board
import ./crossing { Crossing }
import ./dance_card
import ./keys
import ./number_entry { NumberEntry }
import ./palette { Palette, danger_color, gold, safe_color }
import ./programme { Errand }
import ./words

const min_columns = 80
const min_rows = 24

const heading = Style { color: gold, bold: true }
const muted = Style { dim: true }

const introduction = """
  The band plays seven beats to the bar. Carry a note across the floor
  without breaking step. Each arrow key spends one beat, which demands

    a glide   two tiles, the way that you face,
    a step    one tile in any direction, without turning, or
    a turn    a quarter to either side, in place.
  """

const marks = """
  • a couple's track             ◇ where its figure begins and ends
  ◎ where a hand sets you down   ! where the chaperone looks next
  """

pub fn show(edit app: App, palette: Palette) {
  // The game never ends with something to lose, unless the player was asked and pressed y.
  claim before ui.quit() {
    App.try_to_quit returned :quit_now
      or (old app.shows_quit_question and ui.is_pressed(:char('y')) returned true)
  }

  ui.with_size((columns, rows) => {
    if columns < min_columns or rows < min_rows { size_notice(columns, rows) }
    if app.scene is :floor { ballroom_screen(app, palette) } else { programme_screen(app) }
    ui.key_help()
  })

  if app.shows_quit_question { quit_question() }
  keys.handle(edit app)
}

// It takes the row that lists the keys. As an overlay, it shows however small the screen is.
fn quit_question() {
  ui.overlay(:bottom_left, () => {
    ui.text(" Quit? Nothing is saved. Press y to quit, or any other key to stay. ", style: Style {
      ..heading,
      reverse: true,
    })
  })
}

// It goes above as much of the game as fits, which can still be played.
fn size_notice(columns: Size, rows: Size) {
  ui.text(
    "This needs {min_columns} by {min_rows}, and the terminal is {columns} by {rows}.",
    style: Style { color: danger_color, bold: true },
  )
}

fn programme_screen(app: App) {
  ui.column(width: :at_most(80), height: :fill, padding: (4, 0), () => {
    programme_page(app)

    // The screen has no row to spare, so this notice takes the gap above the number.
    if app.scene is :number_entry(entry) and entry.follows_bad_paste {
      ui.label("Only a number can be pasted.", style: Style { color: danger_color })
    } else {
      ui.label("")
    }

    if app.scene is :number_entry(entry) {
      entry_line(app, entry)
    } else {
      ui.label(
        "Press Enter to dance, a number to begin that room, or e for an encore.",
        style: muted,
      )
    }
  })
}

fn programme_page(app: App) {
  ui.column(gap: 1, () => {
    ui.label("♪  W A L T Z   I N   S E V E N  ♪", style: heading)
    ui.text(introduction)
    ui.text(marks)
    ui.column(() => {
      for index, errand in app.errands { programme_line(app, "{index + 1}", :room(index), errand) }

      ui.label(
        "  e  {app.encores_delivered().with_noun("encore", "encores")} delivered this evening"
      )
      if app.last_encore is some(last) {
        programme_line(app, " ", :encore(last.number), last.errand)
      }
    })
  })
}

fn programme_line(app: App, key: Str, place: Place, errand: Errand) {
  record = app.best_beats.get(place)
      .map(best => "♥ in {best}, {errand.ballroom.route.size} at best")
    else ""
  style = if place == app.current { heading } else { Style {} }
  ui.label("  {key}  {errand.title.pad_end(24)}{record}", style: style)
}

fn entry_line(app: App, entry: NumberEntry) {
  var runs = List<Run>()
  if entry.follows_zero {
    runs.push(Run { text: "Encores run from 1 to 999. ", style: Style { color: danger_color } })
  }

  runs.push(Run { text: "Which encore? {entry.digits}_", style: heading })
  if entry.digits.is_empty() {
    runs.push(Run { text: "   Enter alone begins {app.first_undelivered()}.", style: muted })
  }

  ui.styled_text(runs, wraps: false)
}

fn ballroom_screen(app: App, palette: Palette) {
  errand = app.errand()
  ui.row(() => {
    title: Text = if app.current is :room(index) {
      "{index + 1}. {errand.title}"
    } else {
      errand.title
    }

    ui.label(title, style: heading)
    ui.spacer()
    ui.label("{words.beats(app.crossing.guest.beat)} danced, {app.ballroom.route.size} at best")
  })

  bar_line(app.crossing)
  ui.row(gap: 1, () => {
    floor_panel(app.crossing, palette)
    dance_card.show(app.crossing.room, app.crossing.guest.beat, palette)
  })

  status(app)
  ui.spacer()
  if app.crossing.is_unstarted() {
    ui.label("Press 1 to 7 to choose the beat on which the band comes in.", style: muted)
  }

  if not app.crossing.is_delivered() { ui.text(errand.advice, style: muted) }
}

// Shows the seven beats, and picks out the one that the next key spends.
fn bar_line(crossing: Crossing) {
  var runs = List<Run>()
  for index, footwork in crossing.room.bar {
    runs.push(
      if index + 1 == crossing.room.next_bar_beat(crossing.guest.beat) {
        Run { text: "[{index + 1} {footwork.name}]", style: Style { ..heading, reverse: true } }
      } else {
        Run { text: " {index + 1} {footwork.name} " }
      }
    )
  }

  ui.styled_text(runs, wraps: false)
}

fn floor_panel(crossing: Crossing, palette: Palette) {
  (columns, rows) = board.size(crossing.room.floor)
  ui.panel("", width: :fixed(columns + 2), height: :fixed(rows + 2), () => {
    ui.canvas((edit frame) => frame.put_frame(0, 0, board.picture(crossing, palette)))
  })
}

fn status(app: App) {
  if app.crossing.is_delivered() {
    ui.text(words.verdict(app.crossing.guest.beat, app.ballroom.route.size), style: Style {
      color: safe_color,
    })

    ui.text("The note says: “{app.errand().note}”", style: heading)
    ui.text(way_on(app.current, is_last: app.next_place() is none))
  } else if app.remark is some(:hint(hint)) {
    ui.text(words.hint_text(hint), style: Style { color: gold })
  } else if app.remark is some(:no_way_from(refused)) {
    ui.text(words.refusal(refused, app.crossing.room.first_beat), style: Style {
      color: danger_color,
    })
  } else {
    color = if app.crossing.misstep is not none { danger_color } else { :usual }
    ui.text(words.prompt(app.crossing), style: Style { color, bold: true })
  }
}

table way_on(place: Place, is_last: Bool) -> Str {
  :room(_)   | false => "Press Enter to carry the reply."
  :room(_)   | true  => "The answer is yes, and the band goes home. Press Enter."
  :encore(_) | false => "Press Enter for the next encore."
  :encore(_) | true  => "The band knows no more encores. Press Enter."
}
