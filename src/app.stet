// The state of an evening's play. This module knows nothing about the screen.
import ./crossing { Crossing, Hint }
import ./dance { Action }
import ./encore { Number, compose, last_number }
import ./number_entry { Edit, NumberEntry }
import ./programme { Errand }
import ./room { BarBeat, Room }
import ./route { Ballroom, NoRoute }

// One of the seven rooms, by its place in `errands`, or an encore.
pub type Place = room(Size) | encore(Number)

pub data Encore { number: Number, errand: Errand }

pub type Scene = floor | programme | number_entry(NumberEntry)

// It's shown in place of the prompt, until the crossing changes.
pub type Remark = hint(Hint) | no_way_from(BarBeat)

pub type QuitOutcome = quit_now | question_shown

pub type App {
  pub readonly errands: List<Errand>,
  pub readonly current: Place = :room(0),
  // The last one that was begun. It's kept for its words, and for the programme.
  pub readonly last_encore: Encore? = none,
  // The current errand's, but with the band coming in on the beat that was chosen.
  pub readonly ballroom: Ballroom,
  pub readonly crossing: Crossing,
  pub readonly remark: Remark? = none,
  pub readonly scene: Scene = :programme,
  // The question is shown over the scene, and takes its keys.
  pub readonly shows_quit_question: Bool = false,
  // The player's shortest crossing of each room this evening, from beat 1.
  pub readonly best_beats: Map<Place, Int> = Map(),
}
  // The room that's being danced is one that passed its checks.
  claim @crossing.room == @ballroom.room
  // Only the band's first beat can set it apart from the room that was begun.
  claim match @current {
    :room(index) => index < @errands.size and is_danced_in(@errands[index], @crossing.room)
    :encore(number) => @last_encore is some(last)
      and last.number == number
      and is_danced_in(last.errand, @crossing.room)
  }
  // An encore depends on its number alone, whatever was played before.
  claim if @last_encore is some(last) { last.errand == compose(last.number) }
  // Nothing else spends a beat, or moves her.
  claim every method except [begin, begin_entered, choose_beat, go_on, play, restart, take_back] {
    @crossing == old @crossing
  }
  // Only a key that's danced can set a record.
  claim every method except [play] { identical(@best_beats, old @best_beats) }

spec fn is_danced_in(errand: Errand, room: Room) -> Bool {
  room == Room { ..errand.ballroom.room, first_beat: room.first_beat }
}

spec fn App.has_begun(self, place: Place) -> Bool {
  @current == place and @crossing.is_at_entrance() and @crossing.room.first_beat == 1
}

pub fn App.new(take errands: List<Errand>) -> App {
  claim result.errands == errands and result.has_begun(:room(0))

  ballroom = copy errands[0].ballroom
  crossing = Crossing.new(ballroom)
  App { errands, ballroom, crossing }
}

pub fn App.errand(self) -> read Errand {
  claim is_danced_in(result, @crossing.room)

  if @current is :room(index) { return @errands[index] }
  some(last) = @last_encore else panic("an encore is kept when it's begun")
  last.errand
}

// Returns none in the last of the seven rooms, and in the last encore.
pub fn App.next_place(self) -> Place? {
  match @current {
    :room(index) => if index + 1 < @errands.size { :room(index + 1) } else { none }
    :encore(number) => if number < last_number { :encore(number + 1) } else { none }
  }
}

// Puts her on the entrance, with nothing left over from the last crossing. It isn't a method, since
// an App's claims don't hold between a change of ballroom and this call.
fn start_afresh(ballroom: Ballroom, edit crossing: Crossing, edit remark: Remark?) {
  crossing = Crossing.new(ballroom)
  remark = none
}

pub fn App.begin(edit self, place: Place) {
  claim @has_begun(place)

  @ballroom = match place {
    :room(index) => @errands[index].ballroom
    :encore(number) => {
      errand = if @last_encore is some(last) and last.number == number {
        last.errand
      } else {
        compose(number)
      }

      @last_encore = Encore { number, errand }
      copy errand.ballroom
    }
  }

  @scene = :floor
  @current = place
  start_afresh(@ballroom, edit @crossing, edit @remark)
}

pub fn App.restart(edit self) {
  claim @current == old @current and @crossing.room == old @crossing.room
  claim @crossing.is_at_entrance()

  start_afresh(@ballroom, edit @crossing, edit @remark)
}

// Every ballroom that's offered can be crossed, so this refuses a beat from which this one can't.
pub fn App.choose_beat(edit self, first_beat: BarBeat) {
  // Once she has danced or broken step, it does nothing. Until then, either the band takes that
  // beat, or it's refused and nothing else changes.
  claim if old @crossing.guest.beat > 0 or old @crossing.misstep is not none {
    identical(self, old self)
  } else if @remark is none {
    @crossing.room == Room { ..old @crossing.room, first_beat } and @crossing.is_at_entrance()
  } else {
    identical(self, App { ..old self, remark: :no_way_from(first_beat) })
  }

  claim @current == old @current

  if not @crossing.is_unstarted() { return }
  @ballroom = Ballroom.new(Room { ..@crossing.room, first_beat }) catch e {
    if e is not NoRoute(_) { panic("the band's beat has moved a dancer") }
    @remark = :no_way_from(first_beat)
    return
  }

  start_afresh(@ballroom, edit @crossing, edit @remark)
}

pub fn App.play(edit self, action: Action) {
  claim (old @crossing).plays_to(action, @crossing)

  // A delivery from beat 1 is recorded if it's her best in that room, and nothing else is.
  claim every place: Place {
    record = (old @best_beats).get(place)
    counts = place == @current
      and @crossing.guest.is_at_goal(@crossing.room)
      and @crossing.room.first_beat == 1
    if counts and not (record is some(earlier) and earlier < @crossing.guest.beat) {
      @best_beats.get(place) == @crossing.guest.beat
    } else {
      @best_beats.get(place) == record
    }
  }

  @crossing.play(action)
  @remark = none
  if @crossing.is_delivered() and @crossing.room.first_beat == 1 {
    edit best = @best_beats.get_or_insert(@current, @crossing.guest.beat)
    best = min(best, @crossing.guest.beat)
  }
}

pub fn App.take_back(edit self) {
  claim (old @crossing).takes_back_to(@crossing)

  @crossing.take_back()
  @remark = none
}

pub fn App.give_hint(edit self) { @remark = @crossing.hint().map(hint => Remark.hint(hint)) }

pub fn App.go_on(edit self) {
  // It begins the next room or encore. After the last of either, it opens the programme and leaves
  // her where she is.
  claim match old @current {
    :room(index) if index + 1 < @errands.size => @has_begun(:room(index + 1))
    :encore(number) if number < 999 => @has_begun(:encore(number + 1))
    else => @scene == :programme and @current == old @current and @crossing == old @crossing
  }

  if @next_place() is some(next) { @begin(next) } else { @open_programme() }
}

pub fn App.open_programme(edit self) { @scene = :programme }

pub fn App.close_programme(edit self) { @scene = :floor }

pub fn App.open_number_entry(edit self) { @scene = :number_entry(NumberEntry {}) }

pub fn App.edit_number(edit self, change: Edit) {
  // It changes only the number that's being entered, so a paste spends no beat and begins no room.
  claim identical(self, App { ..old self, scene: @scene })
  claim if old @scene is :number_entry(_) {
    @scene is :number_entry(_)
  } else {
    @scene == old @scene
  }

  if edit @scene is :number_entry(entry) { entry.apply(change) }
}

pub fn App.begin_entered(edit self) {
  // It begins the encore whose number was entered. A zero leaves her where she is.
  spec entered = if old @scene is :number_entry(before) {
    if before.digits.is_empty() {
      some(Int((old self).first_undelivered()))
    } else {
      before.digits.to_int()
    }
  } else {
    none
  }

  claim if entered is some(wanted) and 1 <= wanted <= 999 {
    @has_begun(:encore(wanted))
  } else {
    @current == old @current and @crossing == old @crossing
  }

  :number_entry(entry) = @scene else return
  typed = if entry.digits.is_empty() {
    @first_undelivered()
  } else {
    entry.digits.to_int() else panic("only digits are typed")
  }

  if Number.of(typed) is some(number) {
    @begin(:encore(number))
  } else {
    @scene = :number_entry(NumberEntry { follows_zero: true })
  }
}

// Returns the lowest encore that hasn't been delivered this evening, or 1 if they all have.
pub fn App.first_undelivered(self) -> Number {
  claim if @best_beats.has(:encore(result)) {
    result == 1 and every number: Number { @best_beats.has(:encore(number)) }
  }

  claim every lower: Number {
    if lower < result { @best_beats.has(:encore(lower)) }
  }

  for number in 1..last_number + 1 {
    if not @best_beats.has(:encore(number)) { return number }
  }

  1
}

pub fn App.encores_delivered(self) -> Int { @best_beats.count((place, _) => place is :encore(_)) }

pub fn App.try_to_quit(edit self) -> QuitOutcome {
  // It quits at once exactly when there's nothing to lose, and otherwise just shows the question.
  claim (result == :quit_now)
    == (@best_beats.size == 0
      and (@crossing.guest.beat == 0 or @crossing.guest.is_at_goal(@crossing.room)))
  claim identical(self, App { ..old self, shows_quit_question: result == :question_shown })

  is_under_way = @crossing.guest.beat > 0 and not @crossing.is_delivered()
  @shows_quit_question = is_under_way or not @best_beats.is_empty()
  if @shows_quit_question { :question_shown } else { :quit_now }
}

pub fn App.dismiss_quit_question(edit self) {
  claim identical(self, App { ..old self, shows_quit_question: false })

  @shows_quit_question = false
}
