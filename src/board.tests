import ./helpers { actions, empty_room, ferry_room, uneven_bar, watched_room }
import ./route { Ballroom }

fn drawn(room: Room, letters: Str) -> List<Text> {
  var crossing = Crossing.new(Ballroom.new(room))
  for action in actions(letters) { crossing.play(action) }
  picture(crossing).text().lines().map(line => "{line.trim_end()}")
}

test "a glide is marked where it lands, and a step in each direction" {
  room = empty_room("...*\n..~#", uneven_bar)
  expect drawn(room, "")
    == [` @►          ♥♥`, ` /\    . o .`, `        ~   ▟██▙`, `   .   .   ~▜██▛`]
  expect drawn(room, "e")
    == [`         @►  ♥♥`, `   . o . /\  o`, `        ~   ▟██▙`, `   .   . × ~▜██▛`]
}

test "a couple is drawn with its track, its next move and where it would set her down" {
  expect drawn(ferry_room(), "sn")[..4] == [
    ` @► +AB ~   ~•   ♥♥  ◇`,
    ` /\  ×↓    ~   ~◎      .`,
    `    ~•  ~   ~•       •`,
    ` o .   ~   ~   ~   .   .`,
  ]
}

test "the gaze that's drawn is that of the coming beat" {
  room = watched_room("....\n..*.")
  expect drawn(room, "")[0] == " @►          òó"
  expect drawn(room, "s")[0] == "   !   !   ! òó"
}
