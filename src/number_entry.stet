// An encore's number, as it's typed or pasted.

const max_digits = 3
const spaces_and_line_breaks = ascii_set(" \r\n")

// It starts afresh when the programme asks for a number, and when a zero is refused.
pub data NumberEntry {
  digits: Text = "",
  follows_zero: Bool = false,
  follows_bad_paste: Bool = false,
}

pub type Edit = digit(Char) | paste(Str) | backspace

pub fn NumberEntry.apply(edit self, change: Edit) {
  @follows_bad_paste = false
  match change {
    :digit(digit) => @type_digit(digit)
    :paste(text) => @paste(text)
    :backspace => _ = @digits.pop()
  }
}

fn NumberEntry.type_digit(edit self, digit: Char) {
  require digit.is_digit()

  if @digits.size < max_digits { @digits.push_char(digit) }
}

fn NumberEntry.paste(edit self, text: Str) {
  digits = text.trim_chars(spaces_and_line_breaks)
  if not digits.is_empty() and digits.chars.all(symbol => symbol.is_digit()) {
    for digit in digits.chars { @type_digit(digit) }
  } else {
    @follows_bad_paste = true
  }
}
