// Typing and pasting an encore's number.
import random
import ./evening { Evening, anteroom_route, asks_to_quit, screen_after }

test "e asks for a number, whose digits begin no room" {
  var evening = Evening {}
  expect evening.press("e12").contains("Which encore? 12_") and evening.app.current == :room(0)

  screen = evening.press("\r")
  expect screen.starts_with("Encore 12 ") and screen.contains(" 0 beats danced")
  expect screen.contains("~") and screen.contains("The chaperone") and screen.contains("change")
}

test "a number has three digits at most, and after encore 999 Enter opens the programme" {
  var evening = Evening {}
  expect evening.press("e9999{each("\x7f", "\x08")}x8\r").starts_with("Encore 998 ")
  evening.deliver()
  expect evening.press("\r").starts_with("Encore 999 ")
  evening.deliver()
  expect evening.press("\r").contains("W A L T Z")
}

test "zero is refused, and cancelling leaves the crossing as it was" {
  var evening = Evening {}
  danced = evening.press("\rd")
  refused = evening.press("pe{each("0", "00", "000", "0001")}\r")
  expect refused.contains("Encores run from 1 to 999. Which encore? _")
    and not refused.contains("…")
  expect not evening.press("3\x1b").contains("Which encore?")
  expect evening.press("\r") == danced and danced.contains("1 beat danced")
  expect evening.press("u") == screen_after("1")
}

test "the refusal of a zero outlasts digits and Backspace, but not Esc" {
  var evening = Evening {}
  expect evening.press("e0\r4").contains("Encores run from 1 to 999. Which encore? 4_")
  expect evening.press("\x7f").contains("Encores run from 1 to 999. Which encore? _")

  afresh = evening.press("\x1be")
  expect afresh.contains("Which encore? _") and not afresh.contains("Encores run from")
}

test "the number is asked for afresh after a zero or Esc" {
  expect screen_after(each("e0\r5\r", "e7\x1be5\r", "e\x7f\x7f5\r")).starts_with("Encore 5 ")
}

test "while a number is asked for, q asks to quit and other keys do nothing" {
  var evening = Evening {}
  entering = evening.press("\rdpe4")
  before = copy evening.app
  expect evening.press("wasd urhpe-.x\t\x1b[A") == entering and evening.app == before
  expect asks_to_quit(evening.press("q"))
  _ = evening.press("y")
  expect evening.session.has_quit()
}

fn pasted(text: Str) -> Text { "\x1b[200~{text}\x1b[201~" }

const paste_notice = "Only a number can be pasted."

test "a pasted number is as if typed, and waits for Enter" {
  var evening = Evening {}
  expect evening.press("e{pasted("123")}").contains("Which encore? 123_")
  first = evening.press("\r")
  expect first.starts_with("Encore 123 ") and first.contains("23 at best")

  expect evening.press("pe{pasted(each(" 12\n", " 12\r", " 12\r\n"))}")
    .contains("Which encore? 12_")
  second = evening.press("\r")
  expect second.starts_with("Encore 12 ") and second.contains("36 at best")
  expect evening.press("pe1{pasted("234")}").contains("Which encore? 123_")
}

test "any other paste types nothing and says so, and on the floor a paste does nothing" {
  var evening = Evening {}
  refused = evening.press("e7{pasted("1q")}")
  expect refused.contains("Which encore? 7_") and refused.contains(paste_notice)

  begun = evening.press("\r")
  expect begun.starts_with("Encore 7 ") and begun.contains("25 at best")
  expect evening.press(pasted("3dq")) == begun and not evening.session.has_quit()
}

test "the notice about a paste fits beside the refusal of a zero, and Enter clears it" {
  var evening = Evening {}
  screen = evening.press("e999\rpe0\r{pasted(each("", " \n", "1 2", "-1", "#12"))}")
  expect screen.contains(paste_notice) and not screen.contains("…") and screen.contains("q quit")
  expect screen.contains("Encores run from 1 to 999. Which encore? _   Enter alone begins 1.")
  expect evening.press("0{pasted("x")}\r") == screen_after("e999\rpe0\r")
}

test "a small screen still shows the number that's being typed, and the notice about a paste" {
  var evening = Evening {}
  evening.session.resize(each((70, 20), (80, 23), (80, 14), (40, 30)))
  screen = evening.press("e12{pasted("x")}")
  expect screen.contains("Which encore? 12_") and screen.contains(paste_notice)
}

const paste_pieces: List<Text> = [
  "1", "23", "0", "7", " ", " ", "\n", "\r", "\t", "q", "y", "d", "-", "+", "٣", "\x1b", "\x03",
]

fn random_paste(edit rng: random.Rng) -> Text {
  var text = ""
  for _ in 0..rng.below(5) {
    kinds = if rng.chance(0.7) { 8 } else { paste_pieces.size }
    text.add(paste_pieces[rng.below(kinds)])
  }

  text
}

test "pastes and keys type what the digits alone would, and the notice lasts as it should" (
  seed: u32,
) {
  var pasting = Evening {}, typing = Evening {}, rng = random.new(seed), is_refused = false
  _ = (pasting.press("e"), typing.press("e"))
  for _ in 0..20 {
    var sent = "", typed = ""
    if rng.chance(0.5) {
      text = random_paste(edit rng)
      parts = text.replace("\r", " ").replace("\n", " ").split(' ').filter(part => part != "")
      is_refused =
        not (parts.size == 1 and parts[0].chars.all(symbol => "0123456789".contains("{symbol}")))
      sent = pasted(text)
      if not is_refused { typed = parts[0] }
    } else {
      (keys, clears) = [
        ("0", true),
        ("5", true),
        ("\x7f", true),
        ("\x7f\x7f\x7f0\r", true),
        ("\x1be", true),
        ("x", false),
        ("\x1b[A", false),
      ][rng.below(7)]
      (sent, typed, is_refused) = (keys, keys, is_refused and not clears)
    }

    screen = pasting.press(sent)
    expect screen.contains(paste_notice) == is_refused
    expect screen.replace("    {paste_notice}", "") == typing.press(typed)
  }
}

test "a paste does nothing unless a number is being asked for" (seed: u32) {
  var evening = Evening {}, rng = random.new(seed)
  screen = evening.press(each("", "1", "1dh", "1w", "1{anteroom_route}", "1dq", "1dpe1q"))
  before = copy evening.app
  for _ in 0..5 {
    expect evening.press(pasted(random_paste(edit rng))) == screen
  }

  expect evening.app == before and not evening.session.has_quit()
}
