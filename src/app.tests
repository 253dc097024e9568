import ./helpers { all_places, errands }
import ./model

test "the first undelivered encore is the lowest, or 1 if they've all been delivered" {
  var app = App.new(errands)
  for number in 1..=999 {
    expect app.first_undelivered() == number and app.encores_delivered() == number - 1
    app.best_beats[:encore(number)] = 20
  }

  expect app.first_undelivered() == 1 and app.encores_delivered() == 999
}

test "in every room and encore, a beat has the model's best, or is refused if the model has none" {
  var app = App.new(errands)
  app.begin(each(all_places))
  for first_beat in 1..=7 {
    before = copy app
    room = Room { ..app.errand().ballroom.room, first_beat }
    app.choose_beat(first_beat)
    if model.best_crossing(room) is some(best) {
      expect app.crossing.room == room and app.ballroom.route.size == best and app.remark is none
    } else {
      expect app == App { ..before, remark: :no_way_from(first_beat) }
    }
  }
}
