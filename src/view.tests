import colors { ColorSupport }
import random
import ./evening { Evening, anteroom_route, errands, key_for, screen_after }
import ./floor { Floor }
import ./helpers { ferry_room }
import ./model
import ./room { BarBeat, Room }
import ./route { Ballroom }
import ./screens

test "each arrow or letter spends one beat, and other keys spend none" {
  expect screen_after(each("1", "1x\r\t")).contains("[1 glide]")
  expect screen_after(each("1dwas", "1\x1b[C\x1b[A\x1b[D\x1b[B"))
    .contains("4 beats danced, 13 at best")
  expect screen_after("1dwas") == screen_after("1\x1b[C\x1b[A\x1b[D\x1b[B")
  expect screen_after("1dwas").contains("[5 glide]")
}

test "a misstep is explained, and can be undone" {
  expect screen_after("1w").contains("You broke step: a glide goes only the way that you face")
  expect screen_after("1d ").contains("You broke step: nobody was offering a hand")
  expect screen_after(each("1d u", "1dw\x7f", "1dwsrd")) == screen_after("1d")
}

test "Backspace takes back a beat on a terminal that sends it as Ctrl-H" {
  expect screen_after("1dw\x08").contains("1 beat danced")
}

// README.md's keys that have more than one name, or that terminals send in more than one way.
const same_keys: List<List<Text>> = [
  ["w", "\x1b[A", "\x1bOA"],
  ["s", "\x1b[B", "\x1bOB"],
  ["d", "\x1b[C", "\x1bOC"],
  ["a", "\x1b[D", "\x1bOD"],
  ["u", "\x7f", "\x08"],
  ["p", "\x1b"],
]

test "every form of a key does the same, on every kind of screen" {
  before = each("1d", "1dw ", "1dh", "1dp", "1{anteroom_route}", "3dwsssd ")
  for forms in same_keys {
    expected = screen_after("{before}{forms[0]}")
    for form in forms { expect screen_after("{before}{form}") == expected }
  }
}

test "the open floor and the chaperone each have their own words" {
  expect screen_after("3ddd").contains("You broke step: nobody crosses the open floor alone")
  expect screen_after("6ddwdwddd").contains("You broke step: the chaperone spots the note")
}

test "a hint lasts until the next key" {
  expect screen_after("1h").contains("Hint: press →. You can be there in 13 beats.")
  expect not screen_after(each("1hd", "1dhu", "1hr")).contains("Hint")
}

test "a dead end is pointed out" {
  expect screen_after("1dwww").contains("There's no safe glide from here")
  expect screen_after("1dwwwh").contains("Take back 1 beat.")
}

test "a delivered note is read, and Enter goes on to the next room" {
  expect screen_after("1{anteroom_route}")
    .contains("Delivered in 13 beats. Nobody could do it in fewer!")
  expect screen_after("1{anteroom_route}").contains("I have saved you a dance.")
  expect screen_after("1{anteroom_route}\r").contains("2. The Long Gallery")
}

test "Space takes an offered hand" {
  expect screen_after("3dwsssd").contains("Gustav offers his hand")
  expect screen_after("3dwsssd ").contains("Gustav carries you for 3 more beats")
}

test "the dance card spells out each figure, and counts down to the change of partners" {
  before = screen_after("5dswswda")
  expect before.contains("Emil & Klara, in 8") and before.contains("+Ivo & Rosa, in 4")
  expect before.contains("↑ ⇐ ⇐ ← ↓ ⇒ ⇒ →") and before.contains("partners in 1 beat")

  after = screen_after("5dswswdad")
  expect after.contains("+Ivo & Klara, in 8") and after.contains("Emil & Rosa, in 4")
  expect after.contains("partners in 8 beats")
}

test "the programme begins any room, and keeps the crossing that was interrupted" {
  expect screen_after("1p7").contains("7. The Grand Ballroom")
  expect screen_after(each("1p", "1p8", "1p0")).contains("W A L T Z")
  expect screen_after("1dwpdd\r") == screen_after("1dw")
}

test "the programme shows the best crossing of each room" {
  slower = "dddssdddwwssaddww"
  expect not screen_after("1p").contains("♥")
  expect screen_after("1{slower}p").contains("♥ in {slower.size}, 13 at best")
  expect screen_after(each("1{slower}r{anteroom_route}p", "1{anteroom_route}r{slower}p"))
    .contains("♥ in 13,")
}

test "a hand that would only bring her back says so" {
  expect screen_after("3dwsssd    ").contains("to set you down here again")
}

test "a lead who withholds his hand says why" {
  var blocked = ferry_room()
  blocked.floor = Floor.parse(".~~~..\n.~~~..\n..#~..\n*.....")
  errand = Errand { title: "", advice: "", note: "", ballroom: Ballroom.new(blocked) }
  var evening = Evening { app: App.new([errand]) }
  expect evening.press("\rssd")
    .contains("Anton offers no hand: in the figure ahead, a wall or a pillar is in the way.")
}

test "the whole evening can be played by the hints on the screen, and always fits 80 by 24" {
  var evening = Evening {}
  for errand in errands {
    _ = evening.press("\r")
    expect evening.follow_hints().size == errand.ballroom.route.size
    expect evening.screen().contains(errand.note)
  }

  expect evening.press("\r").count("♥ in") == 7
}

test "any keys can be pressed on a screen of any size" (
  room: u8,
  choices: List<u8>,
  columns: u8,
  rows: u8,
) {
  var evening = Evening {}
  evening.session.resize((Int(columns), Int(rows)))
  _ = evening.press("{room % errands.size + 1}")
  for choice in choices.first_items(60) {
    events = evening.session.active_events()
    before = evening.app.crossing.guest.beat
    evening.session.send_event(events[choice % events.size])
    _ = evening.screen()
    if evening.session.has_quit() { return }
    expect evening.app.crossing.guest.beat <= before + 1
  }
}

// `trail` is where she has been after each beat so far.
type Expected { trail: List<model.State>, is_stopped: Bool = false }

// Chooses a key, mostly one that's legal, and does to the model what that key should do.
fn Expected.press(edit self, room: Room, edit rng: random.Rng) -> Text {
  now = @trail[@trail.size - 1]
  legal = model.choices(room, now).map(((action, _)) => action)
  match rng.below(40) {
    0 => {
      self = Expected { trail: @trail[..1] }
      "r"
    }
    1..=3 => {
      // Any beat's key does nothing once the choice is closed, and the chosen one's never does.
      digit: Int = if @is_stopped or @trail.size > 1 { 1 + rng.below(7) } else { room.first_beat }
      ["h", "x", "{digit}", "\t", "pdu \r", "pp"][rng.below(6)]
    }
    4..=13 => {
      if not @is_stopped and @trail.size > 1 { _ = @trail.pop() }
      @is_stopped = false
      ["u", "\x7f"][rng.below(2)]
    }
    else => {
      any_action = model.actions[rng.below(5)]
      action = if rng.chance(0.1) { any_action } else { rng.choice(legal) else any_action }
      if not @is_stopped and not model.has_arrived(room, now) {
        @is_stopped = not legal.has(action)
        if not @is_stopped { @trail.push(model.after(room, now, action)) }
      }

      [key_for(action).letter, key_for(action).arrow][rng.below(2)]
    }
  }
}

test "the keys move her as the model does, from any beat of any room's route" (
  seed: u32,
  first_beat: BarBeat,
) {
  var evening = Evening {}, rng = random.new(seed)
  _ = evening.press("{rng.below(errands.size) + 1}{first_beat}")
  ballroom = copy evening.app.ballroom
  var expected = Expected { trail: [model.state_of(evening.app.crossing.guest)] }
  for beat, action in ballroom.route[..rng.between(0, ballroom.route.size)] {
    _ = evening.press(key_for(action).letter)
    expected.trail.push(model.after(ballroom.room, expected.trail[beat], action))
  }

  for _ in 0..40 {
    keys = expected.press(ballroom.room, edit rng)
    expect not evening.press(keys).contains("…")  // Nothing is cut off at 80 by 24.
    expect model.state_of(evening.app.crossing.guest) == expected.trail.last()
    expect (evening.app.crossing.misstep is not none) == expected.is_stopped
  }
}

test "encore 2 is crossed by the hints in the beats shown, with a hand, and Enter begins encore 3" {
  var evening = Evening {}
  evening.app.begin(:encore(2))
  best = evening.app.errand().ballroom.route.size
  expect 15 <= best <= 40 and evening.screen().contains("0 beats danced, {best} at best")

  expect evening.follow_hints().has(' ')
  delivered = evening.screen()
  expect delivered.contains("Delivered in {best} beats. Nobody could do it in fewer!")
  expect delivered.contains(evening.app.errand().note) and not evening.app.errand().note.is_blank()

  expect evening.press("\r").starts_with("Encore 3 ")
}

test "every encore fits 80 by 24, on every beat of its best crossing" {
  var evening = Evening {}
  evening.app.begin(:encore(each(1..=999)))
  var screen = evening.screen()
  for action in copy evening.app.errand().ballroom.route {
    expect not screen.contains("…") and screen.contains("q quit")
    screen = evening.press(key_for(action).letter)
  }

  expect not screen.contains("…") and screen.contains("Nobody could do it in fewer!")
}

test "e asks for a number, whose digits begin no room" {
  var evening = Evening {}
  expect evening.press("e12").contains("Which encore? 12_") and evening.app.current == :room(0)

  screen = evening.press("\r")
  expect screen.starts_with("Encore 12 ") and screen.contains(" 0 beats danced")
  expect screen.contains("~") and screen.contains("The chaperone") and screen.contains("change")
}

test "an encore is the same however it's come to" {
  var started = Evening {}
  started.app.begin(:encore(12))
  expected = started.screen()
  expect screen_after(each("e12\r", "e500\rwdspe012\r", "e12\rp3pe12\r")) == expected

  var restarted = Evening {}
  _ = restarted.press("e12\r")
  for action in copy restarted.app.errand().ballroom.route[..4] {
    _ = restarted.press(key_for(action).letter)
  }

  expect restarted.app.crossing.guest.beat == 4 and restarted.press("r") == expected
}

test "the programme counts the different encores delivered, and shows the last one begun" {
  var evening = Evening {}
  expect evening.screen().contains("0 encores delivered")
  for keys in ["e1\r", "r", "pe3\r"] {
    _ = evening.press(keys)
    evening.deliver()
  }

  best = evening.app.errand().ballroom.route.size
  screen = evening.press("p")
  expect screen.contains("2 encores delivered")
    and screen.count("♥") == 1
    and not screen.contains("…")
  expect screen.contains("Encore 3                ♥ in {best}, {best} at best")

  // One of the seven doesn't count, and doesn't displace the encore.
  _ = evening.press("1{anteroom_route}")
  expect evening.press("p").contains("2 encores delivered")
    and evening.screen().contains("Encore 3 ")

  expect evening.press("e\r").starts_with("Encore 2 ")
  undelivered = evening.press("p")
  expect undelivered.lines().any(line => line.trim() == "Encore 2")
    and not undelivered.contains("Encore 3")
}

test "a number has three digits at most, and after encore 999 Enter opens the programme" {
  var evening = Evening {}
  expect evening.press("e9999{each("\x7f", "\x08")}x8\r").starts_with("Encore 998 ")
  evening.deliver()
  expect evening.press("\r").starts_with("Encore 999 ")
  evening.deliver()
  expect evening.press("\r").contains("W A L T Z")
}

test "zero is refused, and cancelling leaves the crossing as it was" {
  var evening = Evening {}
  danced = evening.press("\rd")
  refused = evening.press("pe{each("0", "00", "000", "0001")}\r")
  expect refused.contains("Encores run from 1 to 999. Which encore? _")
    and not refused.contains("…")
  expect not evening.press("3\x1b").contains("Which encore?")
  expect evening.press("\r") == danced and danced.contains("1 beat danced")
  expect evening.press("u") == screen_after("1")
}

test "the number is asked for afresh after a zero or Esc" {
  expect screen_after(each("e0\r5\r", "e7\x1be5\r", "e\x7f\x7f5\r")).starts_with("Encore 5 ")
}

test "while a number is asked for, q asks to quit and other keys do nothing" {
  var evening = Evening {}
  asking = evening.press("\rdpe4")
  before = copy evening.app
  expect evening.press("wasd urhpe-.x\t\x1b[A") == asking and evening.app == before
  expect asks_to_quit(evening.press("q"))
  _ = evening.press("y")
  expect evening.session.has_quit()
}

test "the programme explains the marks, and fits 80 by 24 at its fullest" {
  screen = screen_after(each("", "e999\rp", "e999\rpe0\r"))
  expect [
    "• a couple's track",
    "◇ where its figure",
    "◎ where a hand",
    "! where the chaperone",
  ].all(mark => screen.contains(mark))
  expect not screen.contains("…") and screen.contains("q quit")
}

test "a small screen says what size is needed, and the keys still work" {
  var evening = Evening {}
  expect not evening.press("7").contains("80 by 24")
  evening.session.resize(each((70, 20), (79, 24), (80, 23), (200, 5), (20, 50), (20, 4)))
  expect evening.screen().contains("needs 80 by 24")
  expect evening.press(each("w", "wp", "wpe")).contains("needs 80 by 24")

  evening.session.resize(each((80, 24), (120, 40)))
  expect not evening.screen().contains("80 by 24") and evening.app.crossing.guest.beat == 1
}

test "a beat that's danced on a small screen is shown once it's enlarged" {
  var evening = Evening {}
  _ = evening.press("7")
  evening.session.resize(each((70, 20), (1, 1), (0, 0)))
  _ = evening.press("w")
  evening.session.resize((80, 24))
  expect evening.screen() == screen_after("7w") and evening.screen().contains("1 beat danced")
}

// Whether the bar marks that beat, and the heading has those counts.
fn shows(screen: Str, marked: Str, danced: Int, best: Int) -> Bool {
  screen.lines()[0].ends_with(" {danced.with_noun("beat", "beats")} danced, {best} at best")
    and screen.lines()[1].contains("[{marked}]")
}

test "a crossing from beat 2 has its own best, goes on to beat 1 of the next room, and isn't recorded" {
  var evening = Evening {}
  expect shows(evening.press("\r2"), "2 step", 0, 12)
  expect evening.press("ddwwdddddssd")
    .contains("Delivered in 12 beats. Nobody could do it in fewer!")

  next = evening.press("\r")
  expect next.starts_with("2. The Long Gallery") and shows(next, "1 glide", 0, 23)
  expect not evening.press("p").contains("♥")
}

test "a beat can be chosen only before she dances or breaks step, and u and r keep it" {
  var evening = Evening {}
  expect shows(evening.press("\r5"), "5 glide", 0, 19)

  glided = evening.press("d")
  expect evening.app.crossing.guest.pose == helpers.at(2, 2, :east)
  expect evening.press("3") == glided and shows(glided, "6 step", 1, 19)
  expect shows(evening.press("uu"), "5 glide", 0, 19)

  chosen = evening.press("4")
  broken = evening.press("d")
  expect shows(chosen, "4 turn", 0, 14) and broken.contains("You broke step")
  expect evening.press("2") == broken
  expect evening.press(each("r", "u")) == chosen
  expect shows(evening.press("2"), "2 step", 0, 12)
}

test "choosing beat 1 again is like never having chosen" {
  expect screen_after("121") == screen_after("1")
  expect screen_after("121{anteroom_route}p")
    .contains("The Anteroom            ♥ in 13, 13 at best")
}

test "a quicker crossing from another beat leaves the programme's best alone" {
  expect screen_after("1{anteroom_route}r2ddwwdddddssdp") == screen_after("1{anteroom_route}p")
}

test "the verdict on a slower crossing names the best from the chosen beat" {
  var evening = Evening {}
  _ = evening.press("\r2ws")
  _ = evening.follow_hints()
  expect evening.screen().contains("It can be done in 12.")
}

test "the couples and their change of partners take no notice of the band's beat" {
  var evening = Evening {}
  before = evening.press("5")
  chosen = evening.press("3")
  expect shows(chosen, "3 turn", 0, 21) and chosen.contains("partners in 8 beats")

  // She and her marks are above these rows of the floor, and the couples are in them.
  expect chosen.lines()[9..18] == before.lines()[9..18]

  _ = evening.follow_hints()
  expect evening.screen().contains("Delivered in 21 beats. Nobody could do it in fewer!")
}

test "the programme keeps the chosen beat, unless it begins a room" {
  var evening = Evening {}
  chosen = evening.press("32")
  expect shows(chosen, "2 step", 0, 35)
  expect evening.press(each("0", "8", "9", "p\r", "pe4\x1b\r")) == chosen
  expect shows(evening.press("p3"), "1 glide", 0, 15)
}

test "an encore from another beat may take over 40, and doesn't count as delivered" {
  var evening = Evening {}
  evening.app.begin(:encore(15))
  begun = evening.screen()
  expect shows(begun, "1 step", 0, 38) and shows(evening.press("7"), "7 step", 0, 86)

  _ = evening.follow_hints()
  expect evening.screen().contains("Delivered in 86 beats. Nobody could do it in fewer!")
  expect evening.press("p").contains("0 encores delivered") and not evening.screen().contains("♥")
  expect evening.press("e15\r") == begun
}

test "choosing a beat clears the hint, but a digit that does nothing leaves it" {
  expect screen_after("1h2") == screen_after("12")
  expect screen_after("12h").contains("You can be there in 12 beats.")
  expect screen_after("1dh2") == screen_after("1dh")
}

test "a beat with no way across is refused, and the band keeps the one that it had" {
  refused = each(2, 3, 5, 6)
  screen = screen_after("44{refused}")
  expect shows(screen, "4 step", 0, 37) and not screen.contains("…")
  expect screen.contains("no way across from beat {refused}, so the band still comes in on beat 4.")

  next = each("h", "r", "u", "w", "7")
  expect screen_after("44{refused}{next}") == screen_after("44{next}")
}

test "the keys 1 to 7 are mentioned just while the choice is open" {
  expect screen_after(each("1", "12", "1h", "1du", "1wu", "1dr")).contains("Press 1 to 7")
  expect not screen_after(each("1d", "1w", "1dwu", "1p", "1{anteroom_route}"))
    .contains("Press 1 to 7")
}

test "every room and encore fits 80 by 24 while the choice is open, whichever beat is asked for" {
  var evening = Evening {}
  number = each(0..7 + 999)
  evening.app.begin(if number < 7 { :room(number) } else { :encore(number - 6) })
  advice = evening.app.errand().advice
  for key in "1234567".chars {
    screen = evening.press("{key}")
    expect screen.contains("Press 1 to 7")
      and screen.contains("q quit")
      and not screen.contains("…")
    expect screen.words().list().join(" ").contains(advice)
  }
}

test "every screen of the evening can be read with 256 colors, 16 or none, hints and all" {
  var evening = Evening { support: each(ColorSupport.ansi256, :ansi16, :no_color) }
  for index, errand in errands {
    crossing = errand.ballroom.route.map(action => "{key_for(action).letter}h")
    for keys in ["{index + 1}"] + crossing + ["p"] {
      _ = evening.press(keys)
      screens.expect_legible(evening.frame(), evening.support)
    }
  }

  expect evening.app.best_beats.size == 7
}

fn asks_to_quit(screen: Str) -> Bool {
  screen.contains("Nothing is saved") and screen.contains("y to quit") and not screen.contains("…")
}

test "q quits at once if there's nothing to lose" {
  var evening = Evening {}
  _ = evening.press(each("q", "12q", "1duq", "1wq", "e12q", "12ddwwdddddssdq"))
  expect evening.session.has_quit()
}

test "q asks first during a crossing, and any key but y only puts the question away" {
  var evening = Evening {}
  danced = evening.press("1dws")
  expect asks_to_quit(evening.press("q")) and not evening.session.has_quit()
  expect evening.press("w") == danced and shows(danced, "4 turn", 3, 13)
  expect evening.press("qq") == danced and not evening.session.has_quit()
  _ = evening.press("qy")
  expect evening.session.has_quit()
}

test "q asks first if there's a best, and keeps the number that was being typed" {
  var evening = Evening {}
  expect shows(evening.press("1{anteroom_route}\r"), "1 glide", 0, 23)
  expect asks_to_quit(evening.press("q"))
  expect asks_to_quit(evening.press("npe12q"))

  screen = evening.press("\x1b")
  expect screen.contains("Which encore? 12_") and screen.contains("♥ in 13,")
  expect not asks_to_quit(screen) and not evening.session.has_quit()
}

// Every key that does anything somewhere, some that don't, and a capital Y.
const answers: List<Text> = ["\r", "\x1b", "\x7f", "\x08", "\t", "\x1b[A", "\x1bOP", "\x19"]
  + "wasd urhpeqnY0127é".chars.map(letter => "{letter}")

test "q alone never loses a best or a crossing that's under way, whatever was played" (seed: u32) {
  var evening = Evening {}, rng = random.new(seed), has_best = false
  evening.app.begin(if rng.chance(0.8) { :room(0) } else { :encore(1) })
  for _ in 0..15 {
    if rng.chance(0.1) and evening.app.scene is :floor { _ = evening.follow_hints() }

    (room, now) = (copy evening.app.crossing.room, model.state_of(evening.app.crossing.guest))
    has_best = has_best or (model.has_arrived(room, now) and room.first_beat == 1)
    is_under_way = now.beat > 0 and not model.has_arrived(room, now)

    (screen, before) = (evening.screen(), copy evening.app)
    asked = evening.press("q")
    expect evening.session.has_quit() == not (has_best or is_under_way)
    if not evening.session.has_quit() {
      expect asks_to_quit(asked)
      expect evening.press(answers[rng.below(answers.size)]) == screen
      expect evening.app == before and not evening.session.has_quit()
      _ = evening.press("qy")
      expect evening.session.has_quit()
    }

    evening = Evening { app: before }
    keys = ["\r", "\r", "d", "d", "w", "s", "u", "r", "h", "p", "e", "1", "2", "y"]
    _ = evening.press(keys[rng.below(keys.size)])
    expect not evening.session.has_quit()
  }
}

test "the question about quitting covers only the list of keys, and shows on a small screen" {
  var evening = Evening {}
  before = evening.press(each("7w", "3dwsssd ", "1{anteroom_route}", "e999\rp1dpe0\r"))
  asked = evening.press("q")
  expect asks_to_quit(asked) and asked.lines()[..23] == before.lines()[..23]
  expect not asked.contains("q quit")

  evening.session.resize(each((70, 20), (200, 5), (20, 50), (30, 4)))
  small = evening.screen().words().list().join(" ")
  expect small.contains("Nothing is") and small.contains("saved.") and small.contains("to quit")
}

test "Alt with [ or O does nothing on any screen" {
  var evening = Evening {}
  before = evening.press(each("", "e1", "1dh", "1dq"))
  expect evening.press(each("\x1b[", "\x1bO")) == before
}

fn pasted(text: Str) -> Text { "\x1b[200~{text}\x1b[201~" }

const paste_notice = "Only a number can be pasted."

test "a pasted number is as if typed, and waits for Enter" {
  var evening = Evening {}
  expect evening.press("e{pasted("123")}").contains("Which encore? 123_")
  first = evening.press("\r")
  expect first.starts_with("Encore 123 ") and first.contains("23 at best")

  expect evening.press("pe{pasted(each(" 12\n", " 12\r", " 12\r\n"))}")
    .contains("Which encore? 12_")
  second = evening.press("\r")
  expect second.starts_with("Encore 12 ") and second.contains("36 at best")
  expect evening.press("pe1{pasted("234")}").contains("Which encore? 123_")
}

test "any other paste types nothing and says so, and on the floor a paste does nothing" {
  var evening = Evening {}
  refused = evening.press("e7{pasted("1q")}")
  expect refused.contains("Which encore? 7_") and refused.contains(paste_notice)

  begun = evening.press("\r")
  expect begun.starts_with("Encore 7 ") and begun.contains("25 at best")
  expect evening.press(pasted("3dq")) == begun and not evening.session.has_quit()
}

const paste_pieces: List<Text> = [
  "1", "23", "0", "7", " ", " ", "\n", "\r", "\t", "q", "y", "d", "-", "+", "٣", "\x1b", "\x03",
]

fn random_paste(edit rng: random.Rng) -> Text {
  var text = ""
  for _ in 0..rng.below(5) {
    kinds = if rng.chance(0.7) { 8 } else { paste_pieces.size }
    text.add(paste_pieces[rng.below(kinds)])
  }

  text
}

test "pastes and keys type what the digits alone would, and the notice lasts as it should" (
  seed: u32,
) {
  var pasting = Evening {}, typing = Evening {}, rng = random.new(seed), is_refused = false
  _ = (pasting.press("e"), typing.press("e"))
  for _ in 0..20 {
    var sent = "", typed = ""
    if rng.chance(0.5) {
      text = random_paste(edit rng)
      parts = text.replace("\r", " ").replace("\n", " ").split(' ').filter(part => part != "")
      is_refused =
        not (parts.size == 1 and parts[0].chars.all(symbol => "0123456789".contains("{symbol}")))
      sent = pasted(text)
      if not is_refused { typed = parts[0] }
    } else {
      (keys, clears) = [
        ("0", true),
        ("5", true),
        ("\x7f", true),
        ("\x7f\x7f\x7f0\r", true),
        ("\x1be", true),
        ("x", false),
        ("\x1b[A", false),
      ][rng.below(7)]
      (sent, typed, is_refused) = (keys, keys, is_refused and not clears)
    }

    screen = pasting.press(sent)
    expect screen.contains(paste_notice) == is_refused
    expect screen.replace("    {paste_notice}", "") == typing.press(typed)
  }
}

test "a paste does nothing unless a number is being asked for" (seed: u32) {
  var evening = Evening {}, rng = random.new(seed)
  screen = evening.press(each("", "1", "1dh", "1w", "1{anteroom_route}", "1dq", "1dpe1q"))
  before = copy evening.app
  for _ in 0..5 {
    expect evening.press(pasted(random_paste(edit rng))) == screen
  }

  expect evening.app == before and not evening.session.has_quit()
}

test "the notice about a paste fits beside the refusal of a zero, and Enter clears it" {
  var evening = Evening {}
  screen = evening.press("e999\rpe0\r{pasted(each("", " \n", "1 2", "-1", "#12"))}")
  expect screen.contains(paste_notice) and not screen.contains("…") and screen.contains("q quit")
  expect screen.contains("Encores run from 1 to 999. Which encore? _   Enter alone begins 1.")
  expect evening.press("0{pasted("x")}\r") == screen_after("e999\rpe0\r")
}

test "a small screen still shows the number that's being typed, and the notice about a paste" {
  var evening = Evening {}
  evening.session.resize(each((70, 20), (80, 23), (80, 14), (40, 30)))
  screen = evening.press("e12{pasted("x")}")
  expect screen.contains("Which encore? 12_") and screen.contains(paste_notice)
}
