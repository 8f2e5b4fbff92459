import ./forecast { Forecast }

test "the sample fits today, and lasts longer when it's spaced by growth" {
  by_growth = Forecast(plan(2027), :regular).first_year() else 0
  evenly = Forecast(Plan { ..plan(2027), spacing: :evenly }, :regular).first_year() else 0
  expect 2027 < evenly < by_growth
}

test "the sample's first three subjects overflow by themselves, if they're too tall for their place" {
  var subjects = copy plan(2027).collection.subjects
  for i in 0..3 { subjects[i].regular.height = 14 }
  forecast = Forecast(Plan { ..plan(2027), collection: Collection(subjects) }, :regular)
  expect forecast.shelving_after(0).overflow[..3] == [38, 48, 52]
  expect forecast.shelving_after(0).overflow.sum() == 138
}
