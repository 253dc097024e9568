test "the first undelivered encore is the lowest, or 1 if they've all been delivered" {
  var app = App.new(programme.errands())
  for number in 1..=999 {
    expect app.first_undelivered() == number and app.encores_delivered() == number - 1
    app.best_beats[:encore(number)] = 20
  }

  expect app.first_undelivered() == 1 and app.encores_delivered() == 999
}
