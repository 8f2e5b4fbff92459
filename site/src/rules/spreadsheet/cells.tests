import ./paste { Unreadable }
import ./pasting {
  call_and_figures, first_headings, harmless_words, marked_words, oversize_headings, read_subjects,
}

test "a name may have an inch mark, and quotes may come after a space" {
  expect read_subjects("780\t12\" records\t5\t1\t13")[0].name == "12\" records"
  expect read_subjects(`500-599, Science, "1,200", 2.6, 11`)[0].regular.length == 1200
}

test "ditto marks don't swallow the row between them" {
  rows = each(
    "500\tScience\t10\t1\t10\tmeasured in May\n510\tMath\t20\t1\t10\t\"\n520\tAstronomy\t30\t1\t10\t\"",
    "500\tScience\t10\t1\t10\n510\t\"\t20\t1\t10\n520\t\"\t30\t1\t10",
  )
  expect read_subjects(rows) fails Unreadable { line: 2, .. }
  with_commas = "Call,Subject,Feet,Growth,Tallest,Notes\n{rows.replace("\t", ",")}"
  expect read_subjects(with_commas) fails Unreadable { line: 3, .. }
}

test "a quoted cell can't go on to a second line" {
  expect read_subjects("K\tLaw\t1\t1\t9\n\nL\t\"Schools,\nold\"\t1\t1\t9") fails Unreadable {
    line: 3,
    ..,
  }
}

// Row `n` has figures that no other row or column has, so none can stand in for another.
fn numbered_row(n: Int, words: [Text], separator: Str) -> Text {
  "{n}00|{words[0]}|1{n}|2{n}|3{n}|{words[1]}|4{n}|{n}|5{n}|{words[2]}".replace("|", separator)
}

test "wherever quotation marks fall, every row keeps its own figures, or the first unclear one is refused" {
  separator = each("\t", ",", ", ")
  top = (first_headings + ["Notes"] + oversize_headings + ["More notes"]).join(separator)
  expected = [1, 2, 3].map(n => "{n}00 1{n}.00 2{n}.00 3{n}.0 4{n}.00 {n}.00 5{n}.0")
  words = harmless_words + marked_words
  for first in 0..9 {
    for second in first + 1..9 {
      for a in words {
        for b in words {
          var cells: List<Text> = List.filled(9, "Maps")
          cells[first] = a
          cells[second] = b
          rows = [1, 2, 3].map(n => numbered_row(n, cells[3 * n - 3..], separator))
          subjects = read_subjects("{top}\n{rows.join("\n")}") catch e {
            unclear = cells.find_where(cell => marked_words.has(cell))
            expect unclear is some(at) and 2 + at / 3 <= e.line <= 2 + second / 3
            continue
          }

          expect subjects.map(call_and_figures) == expected
        }
      }
    }
  }
}
