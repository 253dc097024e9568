// What the game says to the player about the beat that she's on.
import ./app { Place }
import ./crossing { Crossing, Hint }
import ./dance { Action, Guest }
import ./hand { within_reach }
import ./pose { Direction, Footwork }
import ./room { BarBeat, Misstep, Room }

pub fn prompt(crossing: Crossing) -> Text {
  room = crossing.room
  guest = crossing.guest
  if crossing.misstep is some(misstep) {
    return "You broke step: {excuse(room, guest, misstep)}. Press u to take it back."
  }

  if guest.held is some(held) {
    lead = room.lead_at(held.couple, guest.beat)
    left = room.couples[held.couple].figure.beats_left(guest.beat)
    return "{lead.name} carries you for {left.with_noun("more beat", "more beats")}. Press Space."
  }

  footwork = room.next_footwork(guest.beat)
  own_step: Text = if Direction.all.any(toward => guest.can(room, :go(toward))) {
    demand(footwork)
  } else if guest.can(room, :take_hand) {
    "There's no safe {footwork.name} from here."
  } else {
    "There's no safe {footwork.name} from here. Press u to take a beat back."
  }

  "{own_step}\n{about_hands(room, guest)}"
}

table demand(footwork: Footwork) -> Str {
  :glide => "Glide two tiles, the way that you face."
  :step  => "Step one tile, in any direction."
  :turn  => "Turn a quarter, to either side."
}

fn excuse(room: Room, guest: Guest, misstep: Misstep) -> Text {
  match misstep {
    :wrong_step if room.next_footwork(guest.beat) is :glide =>
      "a glide goes only the way that you face"
    :wrong_step => "that beat was for a quarter turn"
    :no_hand => "nobody was offering a hand"
    :unescorted => "nobody crosses the open floor alone"
    :blocked => "a wall or a pillar is in the way"
    :collided(couple) => "{couple_name(room, couple, guest.beat)} are in the way"
    :caught => "the chaperone spots the note"
  }
}

// Says who offers a hand, or why a gallant lead beside her doesn't.
fn about_hands(room: Room, guest: Guest) -> Text {
  if guest.offered_hand(room) is some(offer) {
    name = room.lead_at(offer.couple, guest.beat).name
    place = if offer.last_tile(room) == guest.pose.tile { "here again" } else { "at ◎" }
    return "{name} offers his hand, to set you down {place}. Space takes it."
  }

  for near in within_reach(room, guest.pose.tile, guest.beat) {
    lead = room.lead_at(near.couple, guest.beat)
    if lead.is_gallant and near.first_hazard(room, guest.beat) is some(hazard) {
      return "{lead.name} offers no hand: in the figure ahead, {excuse(room, guest, hazard)}."
    }
  }

  ""
}

pub fn couple_name(room: Room, couple: Size, beat: Int) -> Text {
  "{room.lead_at(couple, beat).name} & {room.couples[couple].partner}"
}

pub fn beats(count: Int) -> Text { count.with_noun("beat", "beats") }

pub fn hint_text(hint: Hint) -> Text {
  match hint {
    :play(action, to_go) => "Hint: press {key_for(action)}. You can be there in {beats(to_go)}."
    :take_back(count) => "Hint: there's no way across from here. Take back {beats(count)}."
  }
}

table key_for(action: Action) -> Str {
  :go(:north) => "↑"
  :go(:east)  => "→"
  :go(:south) => "↓"
  :go(:west)  => "←"
  :take_hand  => "Space"
}

pub fn refusal(refused: BarBeat, kept: BarBeat) -> Text {
  "There's no way across from beat {refused}, so the band still comes in on beat {kept}."
}

pub fn verdict(spent: Int, fewest: Int) -> Text {
  if spent == fewest {
    "Delivered in {beats(spent)}. Nobody could do it in fewer!"
  } else {
    "Delivered in {beats(spent)}. It can be done in {fewest}."
  }
}

pub table way_on(place: Place, is_last: Bool) -> Str {
  :room(_)   | false => "Press Enter to carry the reply."
  :room(_)   | true  => "The answer is yes, and the band goes home. Press Enter."
  :encore(_) | false => "Press Enter for the next encore."
  :encore(_) | true  => "The band knows no more encores. Press Enter."
}
