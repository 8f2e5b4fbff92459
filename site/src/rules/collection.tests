import json
import ./subject { CallNumber, Name }

fn named(call: CallNumber, name: Name) -> Subject {
  Subject { call, name, regular: Figures { length: 10, growth: 1.5, height: 10 } }
}

fn names(collection: Collection) -> List<Text> { collection.subjects.map(it => "{it.name}") }

test "subjects stay in call number order as they're added, changed and removed" {
  var collection = Collection([named("700", "Art"), named("92", "Lives")])
  collection.add([named("500", "Science"), named("700", "Folios")])
  expect names(collection) == ["Lives", "Science", "Art", "Folios"]
  collection.put(named("920", "Lives"), replacing: named("92", "Lives"))
  expect names(collection) == ["Science", "Art", "Folios", "Lives"]
  collection.remove(named("700", "Art"))
  expect names(collection) == ["Science", "Folios", "Lives"]
}

test "long numbers, with prime marks or without, are filed by their value" {
  calls: List<CallNumber> = [
    "641.51", "641.5/945", "641.5945632 B", "641.5945639 A", "641.59456/4 A", "641.6",
  ]
  var collection = Collection()
  for call in reverse calls { collection.put(named(call, "Cooking")) }
  expect collection.subjects.map(it => it.call) == calls
}

test "a subject grows by the same length each year, and can't shrink below nothing" {
  var weeded = named("030", "Encyclopedias")
  weeded.regular.growth = -4
  collection = Collection([named("500", "Science"), weeded])
  expect collection.length_after(2) == 15
  expect collection.length_after(3) == 14.5
}

test "a saved collection that's out of order is put back in order" {
  saved = json.encode(Collection([named("100", "Philosophy"), named("200", "Religion")]))
  expect names(json.decode<Collection>(saved.replace(`"100"`, `"300"`)))
    == ["Religion", "Philosophy"]
}

test "a saved collection is read whole, and filed by its second cutters" {
  figures = `"length":"10.00","growth":"1.50","height":"10.0"`
  saved = `[{"call":"QA76.C153","name":"C++",`
    + figures
    + `},{"call":"QA76.C15K47","name":"C",`
    + figures
    + `}]`
  expect json.decode<Collection>(saved).subjects
    == [named("QA76.C15K47", "C"), named("QA76.C153", "C++")]
}

test "a saved collection is read and filed with prime marks, dotted letters or a dash for a call number" {
  saved = ["641.5/945", "641.51", "REF 600", "Ref. 500", "—"].map(call => named(call, "Old"))
  expect json.decode<Collection>(json.encode(saved)).subjects.map(it => "{it.call}")
    == ["—", "641.51", "641.5/945", "Ref. 500", "REF 600"]
}

test "a subject that's changed from two forms isn't counted twice" {
  art = named("700", "Art")
  var (longer, longest) = (copy art, copy art)
  longer.regular.length = 20
  longest.regular.length = 30
  var collection = Collection([art])
  collection.put(longer, replacing: art)
  expect collection.put(longest, replacing: art) fails Outdated {}
  expect collection.remove(art) fails Outdated {}
  expect collection.length_after(0) == 20
  collection.remove(longer)
  expect collection.subjects.is_empty()
}

test "a subject is saved with its regular figures beside its name, and its oversize ones apart" {
  art = Subject { ..named("700", "Art"), oversize: Figures { length: 2, growth: 0.25, height: 15 } }
  collection = Collection([named("500", "Science"), art])
  saved = `[{"call":"500","name":"Science","length":10.00,"growth":1.50,"height":10.0},`
    + `{"call":"700","name":"Art","length":10.00,"growth":1.50,"height":10.0,`
    + `"oversize":{"length":2.00,"growth":0.25,"height":15.0}}]`
  expect json.encode(collection) == saved and json.decode<Collection>(saved) == collection
}
