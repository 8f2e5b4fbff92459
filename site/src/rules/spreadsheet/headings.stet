// A paste's row of headings, which says where the oversize figures are.
import ../visible { visible }
import ./columns { Column, figure_columns }
import ./refusal { Refusal }

// These go by position, whatever their headings say: the call numbers, the name and the three
// regular figures.
pub const fixed_columns = 5

// `oversize_places` has the place in `cells` of each oversize figure that has a heading.
pub type Headings { pub readonly cells: List<Text>, oversize_places: Map<Column, Int> }

// This is none if the row isn't one of headings. One that only looks like an oversize heading is
// refused, since ignoring its column would lose books.
pub fn headings_in(row: [Text]) -> Headings? {
  cells = row.map(cell => "{visible(cell).trim()}")
  if not are_headings(cells) { return none }
  for cell in cells {
    if cell.lower_ascii().starts_with("oversize")
        and not Column.all.any(column => column.is_oversize_heading(cell)) {
      fail Refusal { problem: "“{cell}” isn't one of the headings for oversize books" }
    }
  }

  var oversize_places = Map<Column, Int>()
  for column in figure_columns {
    oversize_places[column] = oversize_place(column, cells) else continue
  }

  Headings { cells, oversize_places }
}

// A row of headings has no digit where its call number would be, and three different words for its
// figures. So a subject whose figures are "TBD" isn't taken for one.
fn are_headings(cells: [Text]) -> Bool {
  [call, _, length, growth, height, ..] = cells else return false
  figures = Set.of(["{length}", "{growth}", "{height}"])
  not call.bytes.any(c => c.is_digit())
    and figures.size == 3
    and figures.all(cell => cell.bytes.first() is some('a'..='z' | 'A'..='Z'))
}

fn oversize_place(column: Column, cells: [Text]) -> Int? {
  later = cells[fixed_columns..]
  if later.filter(cell => column.is_oversize_heading(cell)) is [first, second, ..] {
    fail Refusal { problem: "one figure comes twice, as “{first}” and as “{second}”" }
  }

  fixed_columns + try later.find_where(cell => column.is_oversize_heading(cell))
}

// A row's oversize figure. It's blank if its column has no heading, or the row stops short of it.
pub fn Headings.oversize_cell(self, column: Column, row: [Text]) -> Text {
  place = @oversize_places.get(column) else return ""
  row.get(place) else ""
}
