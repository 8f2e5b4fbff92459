import ../collection { Collection }
import ../fixtures { art_and_science, atlases, figures, subject_at }
import ../plan { Plan }
import ../sample
import ../subject { Figures, Name, Subject }
import ./pasting { call_and_figures, harmless_words, marked_words, read_subjects }

test "oversize books add five columns, and each subject keeps to one row" {
  var plan = art_and_science()
  plan.collection.add([subject_at("100", 0), atlases])
  rows = csv.rows(write_forecast(Outlook(plan)), ',')
  expect rows[0][10..].join("|")
    == "Oversize feet|Oversize feet a year|Oversize tallest in inches|Oversize where|Oversize runs out"
  expect rows[1..].map(row => row.join("|")) == [
    "100|Class 100|0.00|0.00|10.0|No shelves|0|0|0.00|Never|||||",
    "500|Science|30.00|1.00|10.0|1A|16|0|40.80|2038|3.00|0.25|13.0|2A|2036",
    "700|Art|20.00|1.00|10.0|1A|12|0|30.60|2038|6.00|1.00|15.0|2A|2029",
    "912|Atlases|0.00|0.00|10.0|No shelves|0|0|0.00|Never|2.00|0.00|16.0|2A|Never",
  ]
}

test "an oversize route that has no books adds no columns" {
  var plan = sample.plan(2027)
  plan.floor.visit(copy plan.floor.route[0], :oversize)
  expect csv.rows(write_forecast(Outlook(plan)), ',').all(row => row.size == 10)
}

test "the forecast's sheet reads back as the same subjects" {
  var plan = sample.plan(2027)
  plan.collection.put(Subject {
    call: "020",
    name: "=\"Libraries\", etc",
    regular: figures(1, growth: -1, height: 9),
  })

  expect read_subjects(write_forecast(Outlook(plan))) == plan.collection.subjects
}

test "a sheet with oversize books reads back as the same subjects" (
  drawn: [(Figures, Figures?); 3],
) {
  subjects = List.filled_by(3, i => {
    (regular, oversize) = drawn[i]
    Subject { call: "{i}00-{i}99", name: "Class {i}00-{i}99", regular, oversize }
  })

  plan = Plan { ..art_and_science(), collection: Collection(subjects + [atlases]) }
  expect read_subjects(write_forecast(Outlook(plan))) == plan.collection.subjects
}

test "the forecast's sheet reads back whatever marks and breaks its names have" {
  for name in harmless_words + marked_words + [", etc", "Law,\r\nold", "Law\told", "a\n\"\nb"] {
    plan = Plan { ..art_and_science(), collection: Collection([Subject { ..atlases, name }; 2]) }
    subjects = read_subjects(write_forecast(Outlook(plan)))
    expect subjects.map(call_and_figures) == plan.collection.subjects.map(call_and_figures)
    expect subjects.all(it => it.name.words().list() == name.words().list())
  }
}

test "the forecast's sheet reads back in any language, whatever the form has taken" (
  name: Name,
  regular: Figures,
  tall: Figures,
) {
  if visible(name).is_blank() { return }
  entered = Subject { call: "1.200", name, regular, oversize: tall }
  sheet = write_forecast(Outlook(Plan { ..art_and_science(), collection: Collection([entered]) }))
  [read] = read_subjects(sheet, decimal_mark: each(".", ",")) else panic("there's one row")
  expect call_and_figures(read) == call_and_figures(entered)
  expect visible(read.name).trim() == visible(name).trim()
}
