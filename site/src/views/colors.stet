// What color the books are drawn in.
import ../rules/forecast { Section }
import ../rules/kind { both }
import ../rules/subject { Subject }
import ../state/planner
import ../state/timeline

// The colors of book cloth, in an order that keeps neighboring subjects easy to tell apart.
const cloths: [Literal] = [
  "#3a7ca5", "#d9a036", "#7d5ba6", "#3f9177", "#d9805f", "#52619e",
  "#93a648", "#bd6b94", "#2f9aa8", "#a9784a", "#6f9fd8", "#5c7d4a",
]

pub fn cloth(subject: Size) -> Literal { cloths[subject % cloths.size] }

// How soon a section runs out, counting from the year that's showing.
pub table Urgency | label: Str    | color: Literal {
  out             | "Out of room" | "#c62f22"
  soon            | "1–5"         | "#e8752a"
  decade          | "6–10"        | "#e9b23c"
  midway          | "11–15"       | "#b3bd5a"
  later           | "16–20"       | "#62ab97"
  distant         | "Over 20"     | "#44809e"
}

table urgency(is_out_of_room: Bool, years_left: Int?) -> Urgency {
  true | _             => :out
  _    | some(1..=5)   => :soon
  _    | some(6..=10)  => :decade
  _    | some(11..=15) => :midway
  _    | some(16..=20) => :later
  _    | _             => :distant
}

pub table Coloring | label: Str {
  subjects         | "By subject"
  years_left       | "Years left"
}

const faded: Literal = "#a9a091"

pub var coloring = Coloring.subjects

// While the pointer or the keys are on one subject in the list, the others fade. If they're on two,
// the keys count until the pointer moves, since they may have scrolled the list under it.
var pointed_at: Subject? = none
var focused: Subject? = none
var has_pointer_moved = false

live picked_out = if @has_pointer_moved {
  @pointed_at else @focused
} else {
  @focused else @pointed_at
}

live is_picking = @picked_out is some(subject) and planner.current.collection.subjects.has(subject)

// The color of each subject's books of each kind.
pub live of_books = both(kind => planner.outlook.of(kind).sections.map(it => color_of(it)))

// A section that's out of room is red in either coloring.
fn color_of(section: Section) -> Literal {
  if @is_picking and @picked_out != section.subject { return faded }
  years_left = section.runs_out.map(year => year - timeline.year)
  level = urgency(section.is_out_of_room(timeline.years_on), years_left)
  if @coloring == :years_left or level == :out { level.color } else { cloth(section.index) }
}

pub fn color_by(choice: Coloring) { @coloring = choice }
pub fn point_at(subject: Subject?) { @pointed_at = subject }
pub fn note_pointer_move() { @has_pointer_moved = true }

pub fn focus_on(subject: Subject?) {
  @focused = subject
  @has_pointer_moved = false
}
