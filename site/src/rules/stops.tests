import ./fixtures { small_plan }

test "each stop has its own shelves, and a stretch for each subject in each bay" {
  forecast = Forecast(small_plan(), :regular)
  stops = stops_of(forecast, forecast.shelving_after(0))
  expect stops.map(stop => stop.subjects()) == [[0], [1], [2, 3]]
  expect stops[2].slots[1].use == :skipped(2)
  expect stops[0].stretches()[1]
    == Stretch { subject: 0, bay: 1, from: 2, to: 4, length: 2.5, room: 4.8 }
  expect stops[2].stretches().map(it => (it.subject, it.from, it.to))
    == [(2, 0, 1), (2, 2, 3), (3, 3, 4)]
}
