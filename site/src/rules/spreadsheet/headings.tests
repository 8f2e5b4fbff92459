import random
import ../fixtures { figures, subject_at }
import ../subject { Figures, Subject }
import ./paste { Unreadable }
import ./pasting { first_headings, read_subjects }

test "a first row whose figures are still to come isn't dropped as headings" {
  expect read_subjects("500\tScience\tTBD\tTBD\tTBD\n600\tTechnology\t1\t1\t10") fails Unreadable {
    line: 1,
    ..,
  }
}

test "a first row whose height is in centimeters isn't dropped as headings" {
  expect read_subjects("K\tLaw\t1\t1\t23 cm")[0].regular.height == 9.1
  expect read_subjects("K\tLaw\t1\t1\tcm") fails Unreadable { line: 1, .. }
}

const law_and_music = """
  Call,Subject,Feet,Growth,Tallest,oversize tallest in inches,Oversize feet,Oversize feet a year
  340,Law,20,1,10,,,
  780,Music,8,0.5,11,14,1.5,0.1
  """

test "oversize figures are found by their headings, and three blank cells mean none" {
  expect read_subjects(law_and_music) == [
    Subject { call: "340", name: "Law", regular: figures(20, growth: 1, height: 10) },
    Subject {
      call: "780",
      name: "Music",
      regular: figures(8, growth: 0.5, height: 11),
      oversize: figures(1.5, growth: 0.1, height: 14),
    },
  ]
  expect read_subjects(law_and_music.replace("10,,,", "10")) == read_subjects(law_and_music)
}

test "a row that has only some oversize figures, or impossible ones, is refused by its line" {
  cells = each(
    ",1.5,0.1",
    "14,,0.1",
    "14,1.5,",
    "14,,",
    ",,0",
    "14,1.5",
    "61,1.5,0.1",
    "14,-1,0.1",
    "14,1.5,x",
  )
  text = law_and_music.replace("14,1.5,0.1", cells)
  expect read_subjects(text) fails Unreadable { line: 3, .. }
  expect read_subjects(text.replace(",", "\t")) fails Unreadable { line: 3, .. }
}

test "oversize figures aren't dropped or guessed at when a heading is misspelled or repeated" {
  expect read_subjects(law_and_music.replace("in inches", "in cm")) fails Unreadable { line: 1, .. }
  expect read_subjects(law_and_music.replace(" a year", "")) fails Unreadable { line: 1, .. }
}

test "the first five columns are the regular figures, and later ones need a heading to be read" {
  top = each("", "Call\tName\tOversize feet\tOversize feet a year\tOversize tallest in inches")
  expect read_subjects("{top}\n1\tClass 1\t5\t0\t10\t2\t1\t14") == [subject_at("1", 5)]
}

test "the oversize columns may be in any order or case, among any others" (
  seed: u32,
  tall: Figures,
  is_shouted: Bool,
) {
  var columns: List<(Text, Text)> = [
    ("Oversize feet", "{tall.length}"),
    ("Oversize feet a year", "{tall.growth}"),
    ("Oversize tallest in inches", "{tall.height}"),
    ("Oversize runs out", "2040"),
    ("", "7"),
  ]
  var draw = random.new(seed)
  draw.shuffle(edit columns)
  top = first_headings + columns.map(it => if is_shouted { it.0.upper_ascii() } else { it.0 })
  separator = each("\t", ",", ", ")
  row = ["1", "Class 1", "5", "0", "10"].map(it => "{it}") + columns.map(it => it.1)
  expect read_subjects("{top.join(separator)}\n{row.join(separator)}")
    == [Subject { ..subject_at("1", 5), oversize: tall }]
}

test "a column that's headed as oversize is read as the figure that it names, or is refused by name" {
  separator = each("\t", ",")

  // Each heading with its cell. Only the first six, in pairs, name a figure.
  columns: List<(Text, Text)> = [
    ("Oversize feet", "10"),
    ("OVERSIZE LENGTH", "10"),
    ("Oversize feet a year", "0.5"),
    ("Oversize growth", "0.5"),
    ("Oversize tallest in inches", "15"),
    ("oversize height", "15"),
    ("Oversize tallest in cm", "38"),
    ("Oversized feet", "10"),
    ("oversize", "10"),
  ]
  for picks in 0..columns.size.pow(4) {
    // The fourth column may be left out.
    drawn = [1, 9, 81, 729].map(place => picks / place % 9)
    for chosen in [drawn[..3], drawn[..]] {
      top = first_headings + ["Oversize where"] + chosen.map(i => columns[i].0)
      row = ["1", "Class 1", "5", "0", "10", "2A"].map(it => "{it}") + chosen.map(i => columns[i].1)
      wrong = chosen.filter(i => i >= 6 or chosen.count(other => other / 2 == i / 2) > 1)
      subjects = read_subjects("{top.join(separator)}\n{row.join(separator)}") catch e {
        expect e.line == 1 and wrong.any(i => e.problem.contains("“{columns[i].0}”"))
        continue
      }

      expect wrong.is_empty()
      expect subjects
        == [Subject { ..subject_at("1", 5), oversize: figures(10, growth: 0.5, height: 15) }]
    }
  }
}
