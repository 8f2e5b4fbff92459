import random
import ../fixtures { disguises, figures, subject_at }
import ../units { Inches }
import ./pasting {
  call_and_figures, first_headings, harmless_words, marked_words, oversize_headings, read_subjects,
}

test "rows are read with tabs or commas, and with or without headings" {
  law = Subject {
    call: "K",
    name: "Law, general",
    regular: figures(1200.5, growth: -2, height: 11),
  }

  expect read_subjects("K\tLaw, general\t1,200.5\t-2\t11\n\t\t\n") == [law]
  expect read_subjects(
    "Call,Name,Feet in 2027,Growth,Height\r\nK,\"Law, general\", 1200.5, -2, 11\r\n"
  ) == [law]
  expect read_subjects("").is_empty()
}

test "a bad row is refused by its line, even if it's the first" {
  row = each(
    "K\tLaw\t1\t1",
    "\tLaw\t1\t1\t9",
    "K\tLaw\tten\t1\t9",
    "K\tLaw\t-1\t1\t9",
    "K\tLaw\t1\t1,5\t9",
    "K\tLaw\t1\t1\t0",
    "K\tLaw\t\t\t",
    "K\t\"Law\t1\t1\t9",
  )
  expect read_subjects(row) fails Unreadable { line: 1, .. }
  expect read_subjects("J\tPolitics\t1\t1\t9\n\n{row}") fails Unreadable { line: 3, .. }
}

test "a comma in a number isn't taken for the end of its column" {
  row = each("500-599, Science, 1,200, 2.6, 11", "500-599, Science, 64,5, 2, 11")
  expect read_subjects(row) fails Unreadable { line: 1, .. }
}

test "a first row whose figures are still to come isn't dropped as headings" {
  expect read_subjects("500\tScience\tTBD\tTBD\tTBD\n600\tTechnology\t1\t1\t10") fails Unreadable {
    line: 1,
    ..,
  }
}

test "a call number that would be misfiled or mislabeled is refused" {
  call = each("930-99", "SCI-FI", "REF-500", "J-500-599", "500-599, 610-619", "—")
  expect read_subjects("900-919\tHistory\t1\t1\t9\n{call}\tMore\t1\t1\t9") fails Unreadable {
    line: 2,
    ..,
  }
}

test "a name may have an inch mark, and quotes may come after a space" {
  expect read_subjects("780\t12\" records\t5\t1\t13")[0].name == "12\" records"
  expect read_subjects(`500-599, Science, "1,200", 2.6, 11`)[0].regular.length == 1200
}

const law_and_music = """
  Call,Subject,Feet,Growth,Tallest,oversize tallest in inches,Oversize feet,Oversize feet a year
  340,Law,20,1,10,,,
  780,Music,8,0.5,11,14,1.5,0.1
  """

test "oversize figures are found by their headings, and three blank cells mean none" {
  expect read_subjects(law_and_music) == [
    Subject { call: "340", name: "Law", regular: figures(20, growth: 1, height: 10) },
    Subject {
      call: "780",
      name: "Music",
      regular: figures(8, growth: 0.5, height: 11),
      oversize: figures(1.5, growth: 0.1, height: 14),
    },
  ]
  expect read_subjects(law_and_music.replace("10,,,", "10")) == read_subjects(law_and_music)
}

test "a row that has only some oversize figures, or impossible ones, is refused by its line" {
  cells = each(
    ",1.5,0.1",
    "14,,0.1",
    "14,1.5,",
    "14,,",
    ",,0",
    "14,1.5",
    "61,1.5,0.1",
    "14,-1,0.1",
    "14,1.5,x",
  )
  text = law_and_music.replace("14,1.5,0.1", cells)
  expect read_subjects(text) fails Unreadable { line: 3, .. }
  expect read_subjects(text.replace(",", "\t")) fails Unreadable { line: 3, .. }
}

test "oversize figures aren't dropped or guessed at when a heading is misspelled or repeated" {
  expect read_subjects(law_and_music.replace("in inches", "in cm")) fails Unreadable { line: 1, .. }
  expect read_subjects(law_and_music.replace(" a year", "")) fails Unreadable { line: 1, .. }
}

test "the first five columns are the regular figures, and later ones need a heading to be read" {
  top = each("", "Call\tName\tOversize feet\tOversize feet a year\tOversize tallest in inches")
  expect read_subjects("{top}\n1\tClass 1\t5\t0\t10\t2\t1\t14") == [subject_at("1", 5)]
}

test "the oversize columns may be in any order or case, among any others" (
  seed: u32,
  tall: Figures,
  is_shouted: Bool,
) {
  var columns: List<(Text, Text)> = [
    ("Oversize feet", "{tall.length}"),
    ("Oversize feet a year", "{tall.growth}"),
    ("Oversize tallest in inches", "{tall.height}"),
    ("Oversize runs out", "2040"),
    ("", "7"),
  ]
  var draw = random.new(seed)
  draw.shuffle(edit columns)
  top = first_headings + columns.map(it => if is_shouted { it.0.upper_ascii() } else { it.0 })
  separator = each("\t", ",", ", ")
  row = ["1", "Class 1", "5", "0", "10"].map(it => "{it}") + columns.map(it => it.1)
  expect read_subjects("{top.join(separator)}\n{row.join(separator)}")
    == [Subject { ..subject_at("1", 5), oversize: tall }]
}

test "a height's unit goes with the figure, and not with its column's heading" {
  heading = each("Tallest in cm", "cm", "Tallest in inches")
  text = "Call,Subject,Feet,Growth,{heading}\n340,Law,20,1,23\n780,Music,8,0.5,23 cm"
  expect read_subjects(text).map(it => "{it.regular.height}") == ["23.0", "9.1"]
}

test "a first row whose height is in centimeters isn't dropped as headings" {
  expect read_subjects("K\tLaw\t1\t1\t23 cm")[0].regular.height == 9.1
  expect read_subjects("K\tLaw\t1\t1\tcm") fails Unreadable { line: 1, .. }
}

test "a comma in a height isn't taken for the end of its column" {
  row = each("340,Law,20,1,22,5 cm", "340,Law,20,1,23,cm")
  expect read_subjects(row, decimal_mark: each(".", ",")) fails Unreadable { line: 1, .. }
}

// The test below chooses the subjects, and only then types them as a librarian might.

type DrawnRow { kind: u8, length: u32, growth: i32, height: u8, is_measured: Bool }
type DrawnRows = List<DrawnRow> where 1 <= it.size <= 3

const names: List<Text> = ["Law", "Law, general", "Europe, 1900, 45", "12\" records"]

fn subject_from(drawn: DrawnRow) -> Subject {
  Subject {
    call: if drawn.kind % 2 == 0 { "K" } else { "340-349" },
    name: names[Int(drawn.kind / 2) % names.size],
    regular: Figures {
      length: Feet.units(100 * Int(drawn.length % 5000)),
      growth: Feet.units(25 * Int(drawn.growth % 8000)),
      height: Inches.units(80 + Int(drawn.height)),
    },
  }
}

fn typed(drawn: DrawnRow, separator: Str, is_quoted: Bool) -> Text {
  it = subject_from(drawn)
  Figures { length, growth, height } = it.regular
  figures = ["{length}".with_commas(), "{growth}".with_commas(), "{height}"]
  cells: List<Text> = ["{it.call}", "{it.name}"]
    + figures.map(figure => if drawn.is_measured { figure } else { "TBD" })
  cells.map(cell => if is_quoted and cell.has(',') { "\"{cell}\"" } else { cell }).join(separator)
}

test "a paste gives just the subjects that were meant, and is refused only if it's unclear" (
  drawn: DrawnRows,
  is_quoted: Bool,
  has_headings: Bool,
) {
  separator = each("\t", ",", ", ")
  rows = drawn.map(it => typed(it, separator, is_quoted))
  top = if has_headings { first_headings.join(separator) } else { "" }
  text = "{top}\n{rows.join("\n")}"
  has_loose_comma = not is_quoted and drawn.any(it => typed(it, "\t", false).has(','))
  if drawn.all(it => it.is_measured) and (separator == "\t" or not has_loose_comma) {
    expect read_subjects(text) == drawn.map(subject_from)
  } else {
    expect read_subjects(text) fails Unreadable { .. }
  }
}

test "ditto marks don't swallow the row between them" {
  rows = each(
    "500\tScience\t10\t1\t10\tmeasured in May\n510\tMath\t20\t1\t10\t\"\n520\tAstronomy\t30\t1\t10\t\"",
    "500\tScience\t10\t1\t10\n510\t\"\t20\t1\t10\n520\t\"\t30\t1\t10",
  )
  expect read_subjects(rows) fails Unreadable { line: 2, .. }
  with_commas = "Call,Subject,Feet,Growth,Tallest,Notes\n{rows.replace("\t", ",")}"
  expect read_subjects(with_commas) fails Unreadable { line: 3, .. }
}

// Row `n` has figures that no other row or column has, so none can stand in for another.
fn numbered_row(n: Int, words: [Text], separator: Str) -> Text {
  "{n}00|{words[0]}|1{n}|2{n}|3{n}|{words[1]}|4{n}|{n}|5{n}|{words[2]}".replace("|", separator)
}

test "wherever quotation marks fall, every row keeps its own figures, or the first unclear one is refused" {
  separator = each("\t", ",", ", ")
  top = (first_headings + ["Notes"] + oversize_headings + ["More notes"]).join(separator)
  expected = [1, 2, 3].map(n => "{n}00 1{n}.00 2{n}.00 3{n}.0 4{n}.00 {n}.00 5{n}.0")
  words = harmless_words + marked_words
  for first in 0..9 {
    for second in first + 1..9 {
      for a in words {
        for b in words {
          var cells: List<Text> = List.filled(9, "Maps")
          cells[first] = a
          cells[second] = b
          rows = [1, 2, 3].map(n => numbered_row(n, cells[3 * n - 3..], separator))
          subjects = read_subjects("{top}\n{rows.join("\n")}") catch e {
            unclear = cells.find_where(cell => marked_words.has(cell))
            expect unclear is some(at) and 2 + at / 3 <= e.line <= 2 + second / 3
            continue
          }

          expect subjects.map(call_and_figures) == expected
        }
      }
    }
  }
}

test "a quoted cell can't go on to a second line" {
  expect read_subjects("K\tLaw\t1\t1\t9\n\nL\t\"Schools,\nold\"\t1\t1\t9") fails Unreadable {
    line: 3,
    ..,
  }
}

test "a column that's headed as oversize is read as the figure that it names, or is refused by name" {
  separator = each("\t", ",")

  // Each heading with its cell. Only the first six, in pairs, name a figure.
  columns: List<(Text, Text)> = [
    ("Oversize feet", "10"),
    ("OVERSIZE LENGTH", "10"),
    ("Oversize feet a year", "0.5"),
    ("Oversize growth", "0.5"),
    ("Oversize tallest in inches", "15"),
    ("oversize height", "15"),
    ("Oversize tallest in cm", "38"),
    ("Oversized feet", "10"),
    ("oversize", "10"),
  ]
  for picks in 0..columns.size.pow(4) {
    // The fourth column may be left out.
    drawn = [1, 9, 81, 729].map(place => picks / place % 9)
    for chosen in [drawn[..3], drawn[..]] {
      top = first_headings + ["Oversize where"] + chosen.map(i => columns[i].0)
      row = ["1", "Class 1", "5", "0", "10", "2A"].map(it => "{it}") + chosen.map(i => columns[i].1)
      wrong = chosen.filter(i => i >= 6 or chosen.count(other => other / 2 == i / 2) > 1)
      subjects = read_subjects("{top.join(separator)}\n{row.join(separator)}") catch e {
        expect e.line == 1 and wrong.any(i => e.problem.contains("“{columns[i].0}”"))
        continue
      }

      expect wrong.is_empty()
      expect subjects
        == [Subject { ..subject_at("1", 5), oversize: figures(10, growth: 0.5, height: 15) }]
    }
  }
}

// The figure as it's read in each of the four columns that have feet, or none where it's refused.
fn feet_read(figure: Str, decimal_mark: Str) -> List<Feet?> {
  top = (first_headings + oversize_headings).join("\t")
  List.filled_by(4, column => {
    feet = List.filled_by(4, i => if i == column { "{figure}" } else { "0" })
    row = "K\tLaw\t{feet[0]}\t{feet[1]}\t9\t{feet[2]}\t{feet[3]}\t15"
    read = read_subjects("{top}\n{row}", decimal_mark: decimal_mark) catch e {
      expect e.line == 2 and e.problem.contains("“{figure}”")
      return none
    }

    (regular, tall) = (read[0].figures(:regular), read[0].figures(:oversize))
    some(regular.length + regular.growth + tall.length + tall.growth)
  })
}

test "however feet are written, they're read as they were meant, or refused by line and figure" {
  browser_mark = each(".", ",")
  for whole in [0, 1, 12, 64, 999, 1000, 1200, 64_250] {
    for decimals in ["", "5", "25", "05", "125", "200", "500", "000", "2500"] {
      meant = Feet.read("{whole}.{decimals}")
      for (thousands, point) in [("", "."), (",", "."), ("", ","), (".", ","), (" ", ",")] {
        // With a decimal point in the browser's language, only a first 0 gives a decimal comma
        // away.
        if browser_mark == "." and point == "," and whole > 0 { continue }
        digits = whole.with_commas().replace(",", thousands)
        figure = if decimals.is_empty() { digits } else { "{digits}{point}{decimals}" }
        must_be_taken =
          point == "." and (browser_mark == "." or (thousands == "" and decimals.size != 3))
        for sign in ["", "+"] {
          for feet in feet_read("{sign}{figure}", browser_mark) {
            expect feet == meant or (feet is none and not must_be_taken)
          }
        }
      }
    }
  }

  expect feet_read("-0,125", browser_mark).all(feet => feet is none)
}

test "a row of totals isn't taken for a subject because its first cell has a no-break space" {
  expect read_subjects("\u{a0}\tTotal\t795\t31\t19") fails Unreadable {
    line: 1,
    problem: "it has no call number",
  }
}

// What the librarian is told of a paste.
fn outcome(text: Str) -> Text {
  sheet = read_sheet(text) catch e { return "{e.line}: {e.problem}" }
  rows = sheet.subjects.map(it => "{it.name} {call_and_figures(it)}")
  (sheet.headings + rows).join("|")
}

test "a paste goes by how its call numbers, its headings and its blank cells look" {
  separator = each("\t", ",")
  top = "Call|Name|Feet|Growth|Tallest|Oversize length|Oversize growth|Oversize height"
  for (rows, cell) in [
    ("@|Law|5|1|9", "920 A-Z"),
    ("@|Law|5|1|9", `"'500-599"`),
    ("@|Law|5|1|9", "930-99"),
    ("@|Total|795|31|19", ""),
    ("K|@|5|1|9", ""),
    ("K|Law|5|1|9|@\n@|@|@|@|@\n@", ""),
    ("{top}\nK|Law|5|1|9|@|@|@", ""),
    ("{top.replace("Feet", "@")}\nK|Law|5|1|9|2|1|15", "Feet"),
    ("{top.replace("Oversize", "@")}\nK|Law|5|1|9|2|1|15", "Oversize"),
  ] {
    text = rows.replace("|", separator)
    for (written, seen) in disguises(cell) {
      expect outcome(text.replace("@", written)) == outcome(text.replace("@", seen))
    }
  }
}
