import ./forecast { Forecast }

test "the sample fits today, and lasts longer when it's spaced by growth" {
  by_growth = Forecast(plan(2027)).first_year() else 0
  evenly = Forecast(Plan { ..plan(2027), spacing: :evenly }).first_year() else 0
  expect 2027 < evenly < by_growth
}
