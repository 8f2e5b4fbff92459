import unicode
import ./bookcase { Bookcase }
import ./collection { Collection }
import ./fixtures {
  art_and_science, atlases, back, figures, front, plain_case, small_plan, split_sample, subject_at,
  wall_case_plan,
}
import ./plan { Plan }
import ./sample
import ./spreadsheet/paste { read_sheet }
import ./subject { CallNumber }

// The range on the label of a wall case that has these subjects.
fn label_for(calls: [CallNumber]) -> Text {
  plan = wall_case_plan(calls.map(call => subject_at(call, 5, growth: 0.5)))
  labels_of(Forecast(plan, :regular))[0].range
}

test "a label's range covers every subject on it" {
  expect range_of(["912"]) == "912"
  expect range_of(["500-599", "641"]) == "500 – 641"
  expect range_of(["900-999", "912"]) == "900 – 999"
  expect range_of(["P", "QA1-75"]) == "P – QA75"
}

test "a label writes a shortened end in full, and files it in full" {
  expect label_for(["900-919", "920 A-Z", "930-999"]) == "900 – 999"
  expect label_for(["900-919", "920 A-Z"]) == "900 – 920 Z"
  expect label_for(["B A-Z", "FIC A-D"]) == "B A – FIC D"
  expect label_for(["FIC A-D"]) == "FIC A – FIC D"
  expect label_for(["900-999", "B A-L"]) == "900 – B L"
  expect label_for(["FIC A-Z", "REF 000-999"]) == "FIC A – REF 999"
  expect label_for(["641.5-.59", "642-699"]) == "641.5 – 699"
  expect label_for(["600-639", "641.5-.59"]) == "600 – 641.59"
  expect label_for(["PR6000-6049", "PR6050.A-Z", "PS1-3576"]) == "PR6000 – PS3576"
  expect label_for(["A-D", "E-F"]) == "A – F"
  expect label_for(["QA1-75", "QA76-QB"]) == "QA1 – QB"
}

test "a label sends readers past a face that the subject skips" {
  var plan = small_plan()
  var tall = copy plan.floor.bookcase_of(front(1))
  tall.openings = [20]
  plan.floor.put(1, tall)
  plan.floor.set_route([front(1), front(2), back(1)], :regular)
  plan.collection = Collection([subject_at("912", 9, height: 18)])
  labels = labels_of(Forecast(plan, :regular))
  expect labels.map(it => "{it.face.name()}: {it.entries[0].directions()}")
    == ["1A: on to 1B", "1B: from 1A"]
}

test "a label sends readers to the nearest sides of a long subject, and not to its ends" {
  var plan = wall_case_plan([subject_at("800", 340)])
  for number in 2..=5 {
    plan.floor.put(number, Bookcase { ..plain_case(4, [11; 7]), y: 4 * number })
  }

  plan.floor.set_route([2, 5, 1, 4, 3].map(front), :regular)
  expect labels_of(Forecast(plan, :regular)).map(it => it.entries[0].directions())
    == ["on to 5A", "from 2A, on to 1A", "from 5A, on to 4A", "from 1A, on to 3A", "from 4A"]
}

fn printed(plan: Plan) -> List<Text> {
  outlook = Outlook(plan)
  all_labels(outlook).map(label => {
    lines = label.entries.map(entry => {
      at = entry.oversize_at(outlook).map(face => " at {face.name()}") else ""
      "{"{entry.section.subject.name} {entry.directions()}".trim()}{at}"
    })

    "{label.face.name()} {label.kind.name} {label.range}: {lines.join("; ")}"
  })
}

test "oversize labels come last, and a regular one says where oversize books begin" {
  var plan = art_and_science()
  expect printed(plan)
    == ["1A regular 500 – 700: Science at 2A; Art at 2A", "2A oversize 500 – 700: Science; Art"]
  plan.collection.put(atlases)
  expect printed(plan) == [
    "1A regular 500 – 700: Science at 2A; Art at 2A",
    "2A oversize 500 – 912: Science; Art; Atlases",
  ]
}

test "nothing is said of oversize books that have no shelf" {
  expect printed(art_and_science(art: figures(6, growth: 1, height: 17)))
    == ["1A regular 500 – 700: Science at 2A; Art", "2A oversize 500: Science"]
}

test "oversize books begin at their first shelf that's tall enough, and go on by their own route" {
  var plan = art_and_science(science: figures(2, height: 13), art: figures(16, height: 15))
  plan.floor.put(3, Bookcase { ..plain_case(1, [13, 13]), x: 20, y: 12, is_double_sided: true })
  plan.floor.put(4, Bookcase { ..plain_case(1, [15]), x: 30, y: 12 })
  plan.floor.set_route([front(3), front(4), back(3), front(2)], :oversize)
  expect printed(plan) == [
    "1A regular 500 – 700: Science at 3A; Art at 4A",
    "3A oversize 500: Science",
    "4A oversize 700: Art on to 2A",
    "2A oversize 700: Art from 4A",
  ]
}

test "every regular label that names a subject says where its oversize books are" {
  expect printed(sample.plan(2027)).size == 19
  outlook = Outlook(split_sample())
  expect printed(split_sample()).last() == "8B oversize 500 – 779: Science; Art"
  entries = labels_of(outlook.of(:regular)).flat_map(label => label.entries)
  expect entries.count(it => it.section.subject.name == "Art") > 1
  for entry in entries {
    expect entry.oversize_at(outlook)
      == if entry.section.subject.name is "Science" | "Art" { some(back(8)) } else { none }
  }
}

// The tests below choose each range by its two ends, and only then type it as a librarian might.
// So they know the right label without reading or comparing any call number.

// In shelf order. A range's end may leave out what's before its bar, if the start has the same.
const shelf_list: List<Text> = [
  "|92", "|600", "641|", "641|.5", "641|.59", "641.6 |A", "641.6 |Smi", "|699", "|920",
  "920 |A", "920 |L", "920 |Z", "920|.5", "|999",
  "|A", "B |A", "B |L", "B |Z", "BF|1", "BF|990", "|D",
  "FIC |A", "FIC |d", "FIC |É", "FIC |Mc", "FIC |Z", "FIC |Я", "J FIC |A", "J FIC |Z",
  "PR|6000", "PR6050.|A", "PR6050.|Z", "PR|6076",
  "QA|9", "QA|75", "QA76.73|.C15", "QA76.73|.P98", "QA77 |.A1", "QA77 |.Z9", "QA|939", "|QB",
  "REF |000", "REF 030|.1", "REF 030|.9", "REF 920 |A", "REF 920 |Z", "REF |999", "|Z",
]

data Span { from: Int, to: Int, is_shortened: Bool }

fn halves(place: Int) -> (Text, Text) {
  (stem, tail) = shelf_list[place].cut('|')
  (stem, tail else panic("a call number has no bar"))
}

fn in_full(place: Int) -> Text { shelf_list[place].replace("|", "") }

// There's no way to type a range from 920 A to the class D, since 920 A-D ends at 920 D.
fn can_be_typed(span: Span) -> Bool {
  (stem, tail) = halves(span.from)
  starts_at_name = not stem.is_empty() and tail.char_list().all(unicode.is_letter)
  not (starts_at_name and in_full(span.to).char_list().all(unicode.is_letter))
}

fn typed(span: Span, dash: Str) -> CallNumber {
  if span.from == span.to { return in_full(span.from) }
  (stem, tail) = halves(span.to)
  is_short = span.is_shortened and stem == halves(span.from).0
  "{in_full(span.from)}{dash}{if is_short { "" } else { stem }}{tail}"
}

fn expect_exact_label(spans: [Span], dash: Str) {
  from = spans.map(it => it.from).min() else panic("there's no subject")
  to = spans.map(it => it.to).max() else panic("there's no subject")
  expect label_for(spans.map(span => typed(span, dash)))
    == if from == to { in_full(from) } else { "{in_full(from)} – {in_full(to)}" }
}

test "one subject's label has both its ends in full, however its range is typed" {
  set_time_limit(120s)
  (dash, is_shortened) =
    (each("-", "–", " - ", "—", "−", "\u{2010}", "\u{2011}", "\u{2012}"), each(true, false))
  for from in 0..shelf_list.size {
    for to in from..shelf_list.size {
      span = Span { from, to, is_shortened }
      if can_be_typed(span) { expect_exact_label([span], dash) }
    }
  }
}

test "every range in order is accepted, and none is whose label would stop short of its start" {
  set_time_limit(120s)
  is_shortened = each(true, false)
  for from in 0..shelf_list.size {
    for to in 0..shelf_list.size {
      span = Span { from, to, is_shortened }
      call = typed(span, "-")
      _ = read_sheet("{call}\tSubject\t5\t1\t10") catch _ {
        expect to < from or not can_be_typed(span)
        continue
      }

      end = label_for(["0", call]).cut_text(" – ").1 else panic("the label has one end")
      expect filing_key(end) >= filing_key(in_full(from))
    }
  }
}

// The ranges are short, so that many of them can be shortened.
type DrawnSpan { from: u8, reach: u8, is_shortened: Bool }
type DrawnSpans = List<DrawnSpan> where 1 <= it.size <= 8

test "a label takes in the whole range of every subject on it, and reaches no further" (
  drawn: DrawnSpans,
) {
  spans = drawn.map(it => {
    from = Int(it.from) % shelf_list.size
    Span { from, to: min(from + it.reach % 5, shelf_list.size - 1), is_shortened: it.is_shortened }
  })

  if spans.any(can_be_typed) { expect_exact_label(spans.filter(can_be_typed), "-") }
}
