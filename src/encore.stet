// Composes the encores. Rooms are drafted from an encore's number until one is good enough.
import random { Rng }
import ./dance { Guest }
import ./draft { Kind, draft, draft_chaperone }
import ./fewest { fewest_beats, is_best_crossing }
import ./figure { FigureError }
import ./programme { Errand }
import ./rehearsal { rehearse }
import ./room { Room }
import ./route { Ballroom, crosses, shortest }

pub const last_number = 999

pub type Number = Int where 1 <= it <= last_number, "encores run from 1 to 999"

const min_beats = 15
const max_beats = 40

// A hint at a dead end searches a room's whole period, so a longer one would keep the player
// waiting.
const max_period = 840

const chaperones_per_room = 32

const notes: List<Text> = [
  "One more, and then I really must go.",
  "The band has been bribed until dawn.",
  "My aunt is asleep behind the palms.",
  "I have lost a glove. Help me not to find it.",
  "You were counting. I saw your lips move.",
  "The carriage can wait.",
  "Meet me on the terrace, on the seventh beat.",
  "I have worn through my shoes. Ask me anyway.",
  "My card is full, and every line is you.",
  "They are putting out the candles. Stay.",
  "Was that our song? They all are.",
]

table advice_for(kind: Kind) -> Str {
  :plain      => "The couples are in your way. Read their figures, and time your crossing."
  :escorted   => "Nobody crosses the open floor (~) alone. Take the hand of a lead marked +."
  :chaperoned => "You need a hand, and it moves when the couples change partners. Keep out of the chaperone's gaze (!)."
}

fn kind_of(number: Number) -> Kind {
  claim (result == :plain) == (number % 3 == 1) and (result == :chaperoned) == (number % 3 == 0)

  Kind.all[(number - 1) % 3]
}

spec fn is_quicker(room: Room, than: Int) -> Bool {
  any beats in 0..than { is_best_crossing(room, beats) }
}

// `best` is its best crossing, and the couples or the chaperone make that longer if they should.
spec fn is_puzzle(kind: Kind, room: Room, best: Int) -> Bool {
  15 <= best <= 40
    and is_best_crossing(room, best)
    and (kind != :plain or is_quicker(Room { ..room, couples: [] }, best))
    and (kind != :chaperoned or is_quicker(Room { ..room, chaperone: none }, best))
}

// It uses no port, so a number always gives the same encore.
pub fn compose(number: Number) -> Errand uses nothing {
  claim is_puzzle(kind_of(number), result.ballroom.room, result.ballroom.route.size)

  kind = kind_of(number)
  var rng = random.new(number)
  loop {
    room = attempt(edit rng, kind) else continue
    ballroom = Ballroom.new(room) catch _ { panic("a room that was crossed has no route") }
    return Errand {
      title: "Encore {number}",
      advice: advice_for(kind),
      note: notes[number % notes.size],
      ballroom,
    }
  }
}

// Drafts one room, and returns it if it's of its kind.
fn attempt(edit rng: Rng, kind: Kind) -> Room? {
  claim if result is some(found) {
    any beats: Size { is_puzzle(kind, found, beats) }
  }

  room = draft(edit rng, kind) catch FigureError(_) { return none }
  best = try best_if_fit(room)
  match kind {
    :plain => {
      _ = try fewest_beats(Room { ..room, couples: [] }, best - 1)
      room
    }
    :escorted => room  // The draft has left no way around the open floor.
    :chaperoned => with_chaperone(edit rng, room, best)
  }
}

// Looks for a chaperone who makes the best crossing longer. Few do, and trying another is much
// quicker than drafting another room that's fit.
fn with_chaperone(edit rng: Rng, room: Room, best_without: Size) -> Room? {
  claim if result is some(found) {
    found == Room { ..room, chaperone: found.chaperone }
      and best_if_fit(found) is some(beats)
      and beats > best_without
  }

  route = shortest(room, Guest.new(room)) else panic("a room that was crossed has no route")
  for _ in 0..chaperones_per_room {
    chaperone = draft_chaperone(edit rng, room.floor) catch FigureError(_) { continue }
    watched = Room { ..room, chaperone }
    if crosses(watched, route) { continue }  // This saves a search, since she isn't in the way.
    if best_if_fit(watched) is some(best) and best > best_without { return watched }
  }

  none
}

// Returns the beats of the best crossing, or none if the room won't do for any kind of encore.
fn best_if_fit(room: Room) -> Size? {
  claim if result is some(beats) { 15 <= beats <= 40 and is_best_crossing(room, beats) }

  if room.couples.all(couple => couple.figure.beats == room.couples[0].figure.beats) { return none }
  if room.period() > max_period or is_goal_danced_over(room) { return none }
  rehearse(room) catch _ { return none }

  best = try fewest_beats(room, max_beats)

  // A change of partners that came after the delivery would be no part of the puzzle.
  is_too_late = room.exchange is some(exchange) and room.beats_between_changes(exchange) >= best
  if best < min_beats or is_too_late { none } else { best }
}

// A dancer or a track would hide the ♥.
fn is_goal_danced_over(room: Room) -> Bool {
  room.dancers().any(dancer => dancer.poses.any(pose => room.floor.ground(pose.tile) is :goal))
}
