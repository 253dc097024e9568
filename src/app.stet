// The state of an evening's play. This module knows nothing about the screen.
import ./crossing { Crossing, Hint }
import ./dance { Action }
import ./programme { Errand }

pub type App {
  pub readonly errands: List<Errand>,
  pub readonly current: Size = 0,
  pub readonly crossing: Crossing,
  pub readonly hint: Hint? = none,
}

pub fn App.new(take errands: List<Errand>) -> App {
  crossing = Crossing.new(errands[0].ballroom)
  App { errands, crossing }
}

pub fn App.errand(self) -> read Errand { @errands[@current] }

pub fn App.is_in_last_room(self) -> Bool { @current + 1 == @errands.size }

pub fn App.begin(edit self, errand: Size) {
  @current = errand
  @crossing = Crossing.new(@errands[errand].ballroom)
  @hint = none
}

pub fn App.play(edit self, action: Action) {
  @crossing.play(action)
  @hint = none
}

pub fn App.take_back(edit self) {
  @crossing.take_back()
  @hint = none
}

pub fn App.ask_for_hint(edit self) { @hint = @crossing.hint() }

pub fn App.go_on(edit self) {
  if not @is_in_last_room() { @begin(@current + 1) }
}
