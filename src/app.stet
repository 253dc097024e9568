// The state of an evening's play. This module knows nothing about the screen.
import ./crossing { Crossing, Hint }
import ./dance { Action }
import ./encore { Number, compose, last_number }
import ./programme { Errand }
import ./route { Ballroom }

// One of the seven rooms, by its place in `errands`, or an encore.
pub type Place = room(Size) | encore(Number)

pub data Encore { number: Number, errand: Errand }

pub type App {
  pub readonly errands: List<Errand>,
  pub readonly current: Place = :room(0),
  // The last one that was begun. It's kept so that restarting needn't compose it again.
  pub readonly last_encore: Encore? = none,
  pub readonly crossing: Crossing,
  pub readonly hint: Hint? = none,
  pub readonly is_at_programme: Bool = true,
  // The player's shortest crossing of each room this evening.
  pub readonly best_beats: Map<Place, Int> = Map(),
}
  // The room that's being danced is one that passed its checks.
  claim match @current {
    :room(index) => index < @errands.size and @crossing.room == @errands[index].ballroom.room
    :encore(number) => @last_encore is some(last)
      and last.number == number
      and @crossing.room == last.errand.ballroom.room
  }
  // An encore depends on its number alone, whatever was played before.
  claim if @last_encore is some(last) { last.errand == compose(last.number) }
  // Nothing else spends a beat, or moves her.
  claim every method except [begin, go_on, play, take_back] { @crossing == old @crossing }

pub fn App.new(take errands: List<Errand>) -> App {
  claim result.errands == errands
    and result.current == :room(0)
    and result.crossing.is_at_entrance()

  crossing = Crossing.new(errands[0].ballroom)
  App { errands, crossing }
}

pub fn App.errand(self) -> read Errand {
  claim result.ballroom.room == @crossing.room

  if @current is :room(index) { return @errands[index] }
  some(last) = @last_encore else panic("an encore is kept when it's begun")
  last.errand
}

// Returns none in the last of the seven rooms, and in the last encore.
pub fn App.next_place(self) -> Place? {
  match @current {
    :room(index) => if index + 1 < @errands.size { :room(index + 1) } else { none }
    :encore(number) => if number < last_number { :encore(number + 1) } else { none }
  }
}

pub fn App.begin(edit self, place: Place) {
  claim @current == place and @crossing.is_at_entrance()

  ballroom: Ballroom = match place {
    :room(index) => @errands[index].ballroom
    :encore(number) => {
      errand = if @last_encore is some(last) and last.number == number {
        last.errand
      } else {
        compose(number)
      }

      @last_encore = Encore { number, errand }
      copy errand.ballroom
    }
  }

  @is_at_programme = false
  @current = place
  @crossing = Crossing.new(ballroom)
  @hint = none
}

pub fn App.play(edit self, action: Action) {
  claim (old @crossing).plays_to(action, @crossing)

  @crossing.play(action)
  @hint = none
  if @crossing.is_delivered() {
    edit best = @best_beats.get_or_insert(@current, @crossing.guest.beat)
    best = min(best, @crossing.guest.beat)
  }
}

pub fn App.take_back(edit self) {
  claim (old @crossing).takes_back_to(@crossing)

  @crossing.take_back()
  @hint = none
}

pub fn App.ask_for_hint(edit self) { @hint = @crossing.hint() }

pub fn App.go_on(edit self) {
  // It begins the next room or encore. After the last of either, it opens the programme and leaves
  // her where she is.
  claim match old @current {
    :room(index) if index + 1 < @errands.size =>
      @current == :room(index + 1) and @crossing.is_at_entrance()
    :encore(number) if number < 999 =>
      @current == :encore(number + 1) and @crossing.is_at_entrance()
    else => @is_at_programme and @current == old @current and @crossing == old @crossing
  }

  if @next_place() is some(next) { @begin(next) } else { @open_programme() }
}

pub fn App.open_programme(edit self) { @is_at_programme = true }

pub fn App.close_programme(edit self) { @is_at_programme = false }
