import ./call_number { CallNumber }
import ./collection { Collection }
import ./fixtures { back, front, small_plan, subject, wall_case_plan }

// The range on the label of a wall case that has these subjects.
fn label_for(calls: [CallNumber]) -> Text {
  plan = wall_case_plan(calls.map(call => subject(call, 5, growth: 0.5)))
  labels_of(Forecast(plan))[0].range
}

test "a label's range covers every subject on it" {
  expect range_of(["912"]) == "912"
  expect range_of(["500-599", "641"]) == "500 – 641"
  expect range_of(["900-999", "912"]) == "900 – 999"
  expect range_of(["P", "QA1-75"]) == "P – QA75"
}

test "a label writes a shortened end in full, and files it in full" {
  expect label_for(["900-919", "920 A-Z", "930-999"]) == "900 – 999"
  expect label_for(["900-919", "920 A-Z"]) == "900 – 920 Z"
  expect label_for(["B A-Z", "FIC A-D"]) == "B A – FIC D"
  expect label_for(["FIC A-D"]) == "FIC A – FIC D"
  expect label_for(["900-999", "B A-L"]) == "900 – B L"
  expect label_for(["FIC A-Z", "REF 000-999"]) == "FIC A – REF 999"
  expect label_for(["641.5-.59", "642-699"]) == "641.5 – 699"
  expect label_for(["600-639", "641.5-.59"]) == "600 – 641.59"
  expect label_for(["PR6000-6049", "PR6050.A-Z", "PS1-3576"]) == "PR6000 – PS3576"
  expect label_for(["A-D", "E-F"]) == "A – F"
  expect label_for(["QA1-75", "QA76-QB"]) == "QA1 – QB"
}

test "a label sends readers past a face that the subject skips" {
  var plan = small_plan()
  var tall = copy plan.floor.bookcase_of(front(1))
  tall.openings = [20]
  plan.floor.put(1, tall)
  plan.floor.set_route([front(1), front(2), back(1)])
  plan.collection = Collection([subject("912", 9, height: 18)])
  labels = labels_of(Forecast(plan))
  expect labels.map(it => "{it.face.name()}: {it.entries[0].directions()}")
    == ["1A: on to 1B", "1B: from 1A"]
}
