import ../fixtures { disguises, figures }
import ../units { Inches }
import ./pasting { call_and_figures, first_headings, read_subjects }

test "rows are read with tabs or commas, and with or without headings" {
  law = Subject {
    call: "K",
    name: "Law, general",
    regular: figures(1200.5, growth: -2, height: 11),
  }

  expect read_subjects("K\tLaw, general\t1,200.5\t-2\t11\n\t\t\n") == [law]
  expect read_subjects(
    "Call,Name,Feet in 2027,Growth,Height\r\nK,\"Law, general\", 1200.5, -2, 11\r\n"
  ) == [law]
  expect read_subjects("").is_empty()
}

test "a bad row is refused by its line, even if it's the first" {
  row = each(
    "K\tLaw\t1\t1",
    "\tLaw\t1\t1\t9",
    "K\tLaw\tten\t1\t9",
    "K\tLaw\t-1\t1\t9",
    "K\tLaw\t1\t1,5\t9",
    "K\tLaw\t1\t1\t0",
    "K\tLaw\t\t\t",
    "K\t\"Law\t1\t1\t9",
  )
  expect read_subjects(row) fails Unreadable { line: 1, .. }
  expect read_subjects("J\tPolitics\t1\t1\t9\n\n{row}") fails Unreadable { line: 3, .. }
}

test "a comma in a number isn't taken for the end of its column" {
  row = each("500-599, Science, 1,200, 2.6, 11", "500-599, Science, 64,5, 2, 11")
  expect read_subjects(row) fails Unreadable { line: 1, .. }
}

test "a call number that would be misfiled or mislabeled is refused" {
  call = each("930-99", "SCI-FI", "REF-500", "J-500-599", "500-599, 610-619", "—")
  expect read_subjects("900-919\tHistory\t1\t1\t9\n{call}\tMore\t1\t1\t9") fails Unreadable {
    line: 2,
    ..,
  }
}

test "a height's unit goes with the figure, and not with its column's heading" {
  heading = each("Tallest in cm", "cm", "Tallest in inches")
  text = "Call,Subject,Feet,Growth,{heading}\n340,Law,20,1,23\n780,Music,8,0.5,23 cm"
  expect read_subjects(text).map(it => "{it.regular.height}") == ["23.0", "9.1"]
}

test "a comma in a height isn't taken for the end of its column" {
  row = each("340,Law,20,1,22,5 cm", "340,Law,20,1,23,cm")
  expect read_subjects(row, decimal_mark: each(".", ",")) fails Unreadable { line: 1, .. }
}

// The test below chooses the subjects, and only then types them as a librarian might.

type DrawnRow { kind: u8, length: u32, growth: i32, height: u8, is_measured: Bool }
type DrawnRows = List<DrawnRow> where 1 <= it.size <= 3

const names: List<Text> = ["Law", "Law, general", "Europe, 1900, 45", "12\" records"]

fn subject_from(drawn: DrawnRow) -> Subject {
  Subject {
    call: if drawn.kind % 2 == 0 { "K" } else { "340-349" },
    name: names[Int(drawn.kind / 2) % names.size],
    regular: Figures {
      length: Feet.units(100 * Int(drawn.length % 5000)),
      growth: Feet.units(25 * Int(drawn.growth % 8000)),
      height: Inches.units(80 + Int(drawn.height)),
    },
  }
}

fn typed(drawn: DrawnRow, separator: Str, is_quoted: Bool) -> Text {
  it = subject_from(drawn)
  Figures { length, growth, height } = it.regular
  figures = ["{length}".with_commas(), "{growth}".with_commas(), "{height}"]
  cells: List<Text> = ["{it.call}", "{it.name}"]
    + figures.map(figure => if drawn.is_measured { figure } else { "TBD" })
  cells.map(cell => if is_quoted and cell.has(',') { "\"{cell}\"" } else { cell }).join(separator)
}

test "a paste gives just the subjects that were meant, and is refused only if it's unclear" (
  drawn: DrawnRows,
  is_quoted: Bool,
  has_headings: Bool,
) {
  separator = each("\t", ",", ", ")
  rows = drawn.map(it => typed(it, separator, is_quoted))
  top = if has_headings { first_headings.join(separator) } else { "" }
  text = "{top}\n{rows.join("\n")}"
  has_loose_comma = not is_quoted and drawn.any(it => typed(it, "\t", false).has(','))
  if drawn.all(it => it.is_measured) and (separator == "\t" or not has_loose_comma) {
    expect read_subjects(text) == drawn.map(subject_from)
  } else {
    expect read_subjects(text) fails Unreadable { .. }
  }
}

test "a row of totals isn't taken for a subject because its first cell has a no-break space" {
  expect read_subjects("\u{a0}\tTotal\t795\t31\t19") fails Unreadable {
    line: 1,
    problem: "it has no call number",
  }
}

// What the librarian is told of a paste.
fn outcome(text: Str) -> Text {
  sheet = read_sheet(text) catch e { return "{e.line}: {e.problem}" }
  rows = sheet.subjects.map(it => "{it.name} {call_and_figures(it)}")
  ((sheet.headings?.cells else []) + rows).join("|")
}

test "a paste goes by how its call numbers, its headings and its blank cells look" {
  separator = each("\t", ",")
  top = "Call|Name|Feet|Growth|Tallest|Oversize length|Oversize growth|Oversize height"
  for (rows, cell) in [
    ("@|Law|5|1|9", "920 A-Z"),
    ("@|Law|5|1|9", `"'500-599"`),
    ("@|Law|5|1|9", "930-99"),
    ("@|Total|795|31|19", ""),
    ("K|@|5|1|9", ""),
    ("K|Law|5|1|9|@\n@|@|@|@|@\n@", ""),
    ("{top}\nK|Law|5|1|9|@|@|@", ""),
    ("{top.replace("Feet", "@")}\nK|Law|5|1|9|2|1|15", "Feet"),
    ("{top.replace("Oversize", "@")}\nK|Law|5|1|9|2|1|15", "Oversize"),
  ] {
    text = rows.replace("|", separator)
    for (written, seen) in disguises(cell) {
      expect outcome(text.replace("@", written)) == outcome(text.replace("@", seen))
    }
  }
}
