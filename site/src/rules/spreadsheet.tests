import ./forecast { Forecast }
import ./sample
import ./schedule { rows_of }

test "rows are read with tabs or commas, and with or without headings" {
  law = Subject { call: "K", name: "Law, general", length: 1200.5, growth: -2, height: 11 }
  expect read_subjects("K\tLaw, general\t1,200.5\t-2\t11\n\t\t\n") == [law]
  expect read_subjects(
    "Call,Name,Feet in 2027,Growth,Height\r\nK,\"Law, general\", 1200.5, -2, 11\r\n"
  ) == [law]
  expect read_subjects("").is_empty()
}

test "a bad row is refused by its line, even if it's the first" {
  row = each(
    "K\tLaw\t1\t1",
    "\tLaw\t1\t1\t9",
    "K\tLaw\tten\t1\t9",
    "K\tLaw\t-1\t1\t9",
    "K\tLaw\t1\t1,5\t9",
    "K\tLaw\t1\t1\t0",
    "K\tLaw\t\t\t",
    "K\t\"Law\t1\t1\t9",
  )
  expect read_subjects(row) fails Unreadable { line: 1, .. }
  expect read_subjects("J\tPolitics\t1\t1\t9\n\n{row}") fails Unreadable { line: 3, .. }
}

test "a comma in a number isn't taken for the end of its column" {
  row = each("500-599, Science, 1,200, 2.6, 11", "500-599, Science, 64,5, 2, 11")
  expect read_subjects(row) fails Unreadable { line: 1, .. }
}

test "a first row whose figures are still to come isn't dropped as headings" {
  expect read_subjects("500\tScience\tTBD\tTBD\tTBD\n600\tTechnology\t1\t1\t10") fails Unreadable {
    line: 1,
    ..,
  }
}

test "a name may have an inch mark, and quotes may come after a space" {
  expect read_subjects("780\t12\" records\t5\t1\t13")[0].name == "12\" records"
  expect read_subjects(`500-599, Science, "1,200", 2.6, 11`)[0].length == 1200
}

test "the forecast's sheet reads back as the same subjects" {
  var plan = sample.plan(2027)
  plan.collection.put(Subject {
    call: "020",
    name: "=\"Libraries\", etc",
    length: 1,
    growth: -1,
    height: 9,
  })

  expect read_subjects(write_forecast(rows_of(Forecast(plan)))) == plan.collection.subjects
}
