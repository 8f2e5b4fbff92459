import ./collection { Collection }
import ./fixtures { back, front, small_plan, subject }

test "a label's range covers every subject on it" {
  expect range_of(["912"]) == "912"
  expect range_of(["500-599", "641"]) == "500 – 641"
  expect range_of(["900-999", "912"]) == "900 – 999"
  expect range_of(["P", "QA1-75"]) == "P – QA75"
}

test "a label sends readers past a face that the subject skips" {
  var plan = small_plan()
  var tall = copy plan.floor.bookcase_of(front(1))
  tall.openings = [20]
  plan.floor.put(1, tall)
  plan.floor.set_route([front(1), front(2), back(1)])
  plan.collection = Collection([subject("912", 9, height: 18)])
  labels = labels_of(Forecast(plan))
  expect labels.map(it => "{it.face.name()}: {it.entries[0].directions()}")
    == ["1A: on to 1B", "1B: from 1A"]
}
