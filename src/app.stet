// The state of an evening's play. This module knows nothing about the screen.
import ./crossing { Crossing, Hint }
import ./dance { Action }
import ./programme { Errand }

pub type App {
  pub readonly errands: List<Errand>,
  pub readonly current: Size = 0,
  pub readonly crossing: Crossing,
  pub readonly hint: Hint? = none,
  pub readonly is_at_programme: Bool = true,
  // The player's shortest crossing of each room this evening, by its place in `errands`.
  pub readonly best_beats: Map<Size, Int> = Map(),
}
  // The room that's being danced is one that passed its checks.
  claim @current < @errands.size and @crossing.room == @errands[@current].ballroom.room
  // Nothing else spends a beat, or moves her.
  claim every method except [begin, go_on, play, take_back] { @crossing == old @crossing }

pub fn App.new(take errands: List<Errand>) -> App {
  claim result.errands == errands and result.current == 0 and result.crossing.is_at_entrance()

  crossing = Crossing.new(errands[0].ballroom)
  App { errands, crossing }
}

pub fn App.errand(self) -> read Errand { @errands[@current] }

pub fn App.is_in_last_room(self) -> Bool { @current + 1 == @errands.size }

pub fn App.begin(edit self, errand: Size) {
  claim @current == errand and @crossing.is_at_entrance()

  @is_at_programme = false
  @current = errand
  @crossing = Crossing.new(@errands[errand].ballroom)
  @hint = none
}

pub fn App.play(edit self, action: Action) {
  claim (old @crossing).plays_to(action, @crossing)

  @crossing.play(action)
  @hint = none
  if @crossing.is_delivered() {
    edit best = @best_beats.get_or_insert(@current, @crossing.guest.beat)
    best = min(best, @crossing.guest.beat)
  }
}

pub fn App.take_back(edit self) {
  claim (old @crossing).takes_back_to(@crossing)

  @crossing.take_back()
  @hint = none
}

pub fn App.ask_for_hint(edit self) { @hint = @crossing.hint() }

pub fn App.go_on(edit self) {
  // It begins the next room. After the last, it opens the programme and leaves her where she is.
  claim if old @current + 1 < @errands.size {
    @current == old @current + 1 and @crossing.is_at_entrance()
  } else {
    @is_at_programme and @current == old @current and @crossing == old @crossing
  }

  if @is_in_last_room() { @open_programme() } else { @begin(@current + 1) }
}

pub fn App.open_programme(edit self) { @is_at_programme = true }

pub fn App.close_programme(edit self) { @is_at_programme = false }
