// The state of an evening's play. This module knows nothing about the screen.
import ./crossing { Crossing, Hint }
import ./dance { Action }
import ./encore { Number, compose, last_number }
import ./programme { Errand }
import ./route { Ballroom }

// One of the seven rooms, by its place in `errands`, or an encore.
pub type Place = room(Size) | encore(Number)

pub data Encore { number: Number, errand: Errand }

// What has been typed of an encore's number, since the programme asked or last refused a zero.
pub data Request { digits: Text = "", follows_zero: Bool = false }

const max_digits = 3

pub type Scene = floor | programme | asking(Request)

pub type App {
  pub readonly errands: List<Errand>,
  pub readonly current: Place = :room(0),
  // The last one that was begun. It's kept so that restarting needn't compose it again.
  pub readonly last_encore: Encore? = none,
  pub readonly crossing: Crossing,
  pub readonly hint: Hint? = none,
  pub readonly scene: Scene = :programme,
  // The player's shortest crossing of each room this evening.
  pub readonly best_beats: Map<Place, Int> = Map(),
}
  // The room that's being danced is one that passed its checks.
  claim match @current {
    :room(index) => index < @errands.size and @crossing.room == @errands[index].ballroom.room
    :encore(number) => @last_encore is some(last)
      and last.number == number
      and @crossing.room == last.errand.ballroom.room
  }
  // An encore depends on its number alone, whatever was played before.
  claim if @last_encore is some(last) { last.errand == compose(last.number) }
  // Nothing else spends a beat, or moves her.
  claim every method except [begin, begin_requested, go_on, play, take_back] {
    @crossing == old @crossing
  }

pub fn App.new(take errands: List<Errand>) -> App {
  claim result.errands == errands
    and result.current == :room(0)
    and result.crossing.is_at_entrance()

  crossing = Crossing.new(errands[0].ballroom)
  App { errands, crossing }
}

pub fn App.errand(self) -> read Errand {
  claim result.ballroom.room == @crossing.room

  if @current is :room(index) { return @errands[index] }
  some(last) = @last_encore else panic("an encore is kept when it's begun")
  last.errand
}

// Returns none in the last of the seven rooms, and in the last encore.
pub fn App.next_place(self) -> Place? {
  match @current {
    :room(index) => if index + 1 < @errands.size { :room(index + 1) } else { none }
    :encore(number) => if number < last_number { :encore(number + 1) } else { none }
  }
}

pub fn App.begin(edit self, place: Place) {
  claim @current == place and @crossing.is_at_entrance()

  ballroom: Ballroom = match place {
    :room(index) => @errands[index].ballroom
    :encore(number) => {
      errand = if @last_encore is some(last) and last.number == number {
        last.errand
      } else {
        compose(number)
      }

      @last_encore = Encore { number, errand }
      copy errand.ballroom
    }
  }

  @scene = :floor
  @current = place
  @crossing = Crossing.new(ballroom)
  @hint = none
}

pub fn App.play(edit self, action: Action) {
  claim (old @crossing).plays_to(action, @crossing)

  @crossing.play(action)
  @hint = none
  if @crossing.is_delivered() {
    edit best = @best_beats.get_or_insert(@current, @crossing.guest.beat)
    best = min(best, @crossing.guest.beat)
  }
}

pub fn App.take_back(edit self) {
  claim (old @crossing).takes_back_to(@crossing)

  @crossing.take_back()
  @hint = none
}

pub fn App.ask_for_hint(edit self) { @hint = @crossing.hint() }

pub fn App.go_on(edit self) {
  // It begins the next room or encore. After the last of either, it opens the programme and leaves
  // her where she is.
  claim match old @current {
    :room(index) if index + 1 < @errands.size =>
      @current == :room(index + 1) and @crossing.is_at_entrance()
    :encore(number) if number < 999 =>
      @current == :encore(number + 1) and @crossing.is_at_entrance()
    else => @scene == :programme and @current == old @current and @crossing == old @crossing
  }

  if @next_place() is some(next) { @begin(next) } else { @open_programme() }
}

pub fn App.open_programme(edit self) { @scene = :programme }

pub fn App.close_programme(edit self) { @scene = :floor }

pub fn App.ask_for_encore(edit self) { @scene = :asking(Request {}) }

pub fn App.type_digit(edit self, digit: Char) {
  require digit.is_digit()

  if edit @scene is :asking(request) and request.digits.size < max_digits {
    request.digits.push_char(digit)
  }
}

pub fn App.remove_digit(edit self) {
  if edit @scene is :asking(request) { _ = request.digits.pop() }
}

pub fn App.begin_requested(edit self) {
  // It begins the encore that was asked for. A zero leaves her where she is.
  spec asked = if old @scene is :asking(entry) {
    if entry.digits.is_empty() {
      some(Int((old self).first_undelivered()))
    } else {
      entry.digits.to_int()
    }
  } else {
    none
  }

  claim if asked is some(wanted) and 1 <= wanted <= 999 {
    @current == :encore(wanted) and @crossing.is_at_entrance()
  } else {
    @current == old @current and @crossing == old @crossing
  }

  :asking(request) = @scene else return
  typed = if request.digits.is_empty() {
    @first_undelivered()
  } else {
    request.digits.to_int() else panic("only digits are typed")
  }

  if Number.of(typed) is some(number) {
    @begin(:encore(number))
  } else {
    @scene = :asking(Request { follows_zero: true })
  }
}

// Returns the lowest encore that hasn't been delivered this evening, or 1 if they all have.
pub fn App.first_undelivered(self) -> Number {
  claim if @best_beats.has(:encore(result)) {
    result == 1 and every number: Number { @best_beats.has(:encore(number)) }
  }

  claim every lower: Number {
    if lower < result { @best_beats.has(:encore(lower)) }
  }

  for number in 1..last_number + 1 {
    if not @best_beats.has(:encore(number)) { return number }
  }

  1
}

pub fn App.encores_delivered(self) -> Int { @best_beats.count((place, _) => place is :encore(_)) }
