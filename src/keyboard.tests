import extra/tui { Event }

// Returns the keys and pastes that term_ui's parser finds in these reads, with no wait between.
fn events_in(reads: [List<u8>]) -> List<Event> {
  var parser = tui.InputParser.new(4096), events = List<Event>()
  for typed in reads {
    parser.push(separated(typed))
    while parser.next_without_alt() is some(event) {
      if event is not :unknown(_) { events.push(event) }
    }
  }

  events
}

test "Esc and any two characters are three keys at once, wherever the reads are split" {
  first = u8(each(0x20..0x7f))
  if first is '[' | 'O' { return }

  for second in u8(0x20)..0x7f {
    typed = [u8(0x1b), first, second]
    keys = [tui.Key.escape, :char(Char(first)), :char(Char(second))]
    for split in 0..3 {
      expect events_in([copy typed[..split], copy typed[split..]])
        == keys.map(key => Event.key(key, :plain))
    }
  }
}

test "arrows, function keys and pastes get through, wherever the reads are split" {
  typed = "\x1b\x1b[C\x1bOA\x1bOP\x1b[200~12\x1b[201~".bytes
  split = each(0..typed.size)
  expect events_in([copy typed[..split], copy typed[split..]]) == [
    :key(:escape, :plain),
    :key(:right, :plain),
    :key(:up, :plain),
    :key(:function(1), :plain),
    :paste("12"),
  ]
}
