// Keeps keys that are typed straight after Esc from being read as a reply from the terminal.
//
// term_ui takes Esc, ] and a digit for the start of such a reply, and drops all that's typed until
// there's a pause. The game asks the terminal nothing, so those can only be keys.
import screen_io { ScreenIo }

// After Esc, these begin ECMA-48's control strings. No key's sequence goes on past one of them.
const string_openers = ascii_set("]P_X^")

// This byte is no key and isn't UTF-8, so term_ui gives up on a reply there, and then skips it.
const separator: u8 = 0xff

// It wraps the terminal's own provider.
pub data Keyboard {}

pub Keyboard is ScreenIo {
  forward size, palette, is_full_screen, hold, release, draw, write, wait_for_resize, suspend

  fn read(self, max_bytes: Size) -> ScreenIo.read {
    match ScreenIo.read(max_bytes.ceil_div(2)) {  // Each byte may gain a separator.
      :bytes(typed) => :bytes(separated(typed))
      other => other
    }
  }
}

// It doesn't look for the Esc, which may have ended the last read. So a paste gets separators too,
// but only one that isn't a number, and the game uses no other.
fn separated(typed: [u8]) -> List<u8> {
  var bytes = List<u8>()
  for byte in typed {
    bytes.push(byte)
    if string_openers.has(byte) { bytes.push(separator) }
  }

  bytes
}
