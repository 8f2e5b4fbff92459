import ./fixtures { small_plan, subject }

test "each section has its shelves, its room and its year" {
  forecast = Forecast(small_plan())
  expect forecast.sections.map(it => (it.usable.size, it.skipped))
    == [(4, 0), (4, 0), (2, 1), (1, 0)]
  expect forecast.sections.map(it => it.room) == [9.6, 9.6, 4.8, 2.4]
  expect forecast.sections.map(it => it.runs_out else 0) == [2035, 2035, 2033, 0]
  expect forecast.sections.map(it => forecast.location(it)) == ["1A", "1B", "2A", "2A"]
  expect forecast.first_year() == 2033
}

test "a section that's exactly full hasn't run out until the year after" {
  forecast = Forecast(small_plan())
  expect forecast.shelving_after(2).overflow == [0, 0, 0, 0]
  expect forecast.shelving_after(3).overflow == [0, 0, 0.4, 0]
  expect forecast.shelving_after(5).overflow == [0.4, 0.9, 1.2, 0]
}

test "a subject that's too long today has run out, even if it's shrinking" {
  expect years_until_overflow(subject("1", 5, growth: -1), 4) == 0
}

test "with no route, everything overflows at once" {
  var plan = small_plan()
  plan.floor.set_route([])
  forecast = Forecast(plan)
  expect forecast.shelving_after(0) == Shelving { loads: [], overflow: [5, 3, 4, 2] }
  expect forecast.first_year() == 2030 and forecast.location(forecast.sections[0]) == "No shelves"
}
