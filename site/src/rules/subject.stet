// A subject, and what may be entered for one.
//
// The types that come first say what a saved plan may hold. They can't be made stricter, or some
// plans would no longer open. What an entry must be besides comes last, from `Fault` on.
import json { Json }
import ./call_number { fault_in }
import ./kind { Kind }
import ./units { Feet, Height }
import ./visible { looks_blank, visible }

// Where a subject begins, as in "500", or its whole range, as in "500-599".
pub type CallNumber = Text where not it.replace("–", "-").cut('-').0.trim().is_empty()

pub type Name = Text where not it.is_blank()
pub type Length = Feet where 0 <= it <= 1_000_000, "Enter from 0 to 1,000,000 feet."

// The feet that are bought in a year, less those that are discarded.
pub type Growth = Feet where -100_000 <= it <= 100_000, "Enter from -100,000 to 100,000 feet."

// A number of years after the collection was measured.
pub type Years = Int where 0 <= it <= 1_000

// A subject's books of one kind. `height` is that of the tallest.
pub data Figures is Json { length: Length, growth: Growth, height: Height }

// The books' length in hundredths of a foot, worked out a year at a time. Each year adds their
// growth, but no more can be discarded than is there.
pub spec fn year_by_year(figures: Figures, years: Int) -> Int {
  if years <= 0 { return figures.length.units }
  max(0, year_by_year(figures, years - 1) + figures.growth.units)
}

// A subject that's being weeded shrinks to nothing, and stays there.
pub fn Figures.length_after(self, years: Years) -> Feet {
  claim result.units == year_by_year(self, years)

  max(0, @length + @growth * years)
}

// The oversize books are in addition to the regular ones.
pub data Subject { call: CallNumber, name: Name, regular: Figures, oversize: Figures? = none }

// A saved subject has its regular figures beside its name.
pub data SavedSubject is Json {
  call: CallNumber,
  name: Name,
  length: Length,
  growth: Growth,
  height: Height,
  oversize: Figures? = none,
}

pub Subject is StandIn {
  fn stand_in(self) -> SavedSubject {
    Figures { length, growth, height } = @regular
    SavedSubject { call: @call, name: @name, length, growth, height, oversize: @oversize }
  }

  fn from_stand_in(take saved: SavedSubject) -> Subject? {
    SavedSubject { call, name, length, growth, height, oversize } = take saved
    Subject { call, name, regular: Figures { length, growth, height }, oversize }
  }
}

// Nothing is lost or swapped on the way to the saved fields and back.
pub proof fn saving_keeps(subject: Subject) {
  claim Subject.from_stand_in(subject.stand_in()) == subject
}

// With no length and no growth, the height decides nothing.
const no_books = Figures { length: 0, growth: 0, height: 1 }

pub fn Subject.figures(self, kind: Kind) -> Figures {
  claim if kind == :regular {
    result == @regular
  } else {
    result == @oversize or (@oversize is none and result.length == 0 and result.growth == 0)
  }

  match kind {
    :regular => @regular
    :oversize => @oversize else no_books
  }
}

// These two count the books of both kinds.
pub fn Subject.total_length(self) -> Feet { Kind.all.sum(kind => @figures(kind).length) }
pub fn Subject.total_growth(self) -> Feet { Kind.all.sum(kind => @figures(kind).growth) }

// Whether the subject is listed among the sections of this kind.
pub fn Subject.is_listed_as(self, kind: Kind) -> Bool {
  match kind {
    :regular => @oversize is none or @regular.length != 0 or @regular.growth != 0
    :oversize => @oversize is not none
  }
}

pub fn Subject.section_name(self, kind: Kind) -> Text {
  match kind {
    :regular => @name
    :oversize => "Oversize {@name}"
  }
}

// Why an entry is refused. The form and a paste both go by the functions below, and both read a
// height by tallest.stet.
pub type Fault = no_call | bad_range(reason: Text) | no_name | partly_oversize

// The fault of a pasted row or a saved subject, which `whose` names. It has no final stop.
pub fn Fault.said_of(self, whose: Str) -> Text {
  match self {
    :no_call => "{whose} has no call number"
    :bad_range(reason) => reason
    :no_name => "{whose} has no name"
    :partly_oversize => "{whose} needs all three oversize figures, or none"
  }
}

// The fault as the form puts it.
pub fn Fault.advice(self) -> Text {
  match self {
    :partly_oversize => "Enter all three oversize figures, or leave all three blank."
    else => "{@said_of("It")}."
  }
}

// The form's fields are tied to these, so that the browser points at the one that's missing. There,
// a range that has nothing before its hyphen, such as -599, counts as missing too.
pub type CallField = Text
  where CallNumber.of(visible(it).trim()) is not none,
    "Enter a call number, such as 500, 500-599 or QA76."

pub type NameField = Text where not looks_blank(it), "Enter a name."

// A call number needs something to see, and a range has to be one that can be filed and labeled.
pub fn checked_call(text: Str) -> CallNumber {
  if looks_blank(text) { fail Fault.no_call }
  if fault_in(text) is some(reason) { fail Fault.bad_range(reason) }
  CallNumber.of(text) else fail Fault.no_call
}

// A name needs something to see, or its row in the CSV wouldn't paste back.
pub fn checked_name(text: Str) -> Name {
  if looks_blank(text) { fail Fault.no_name }
  Name.of(text.trim()) else fail Fault.no_name
}

// Whether an entry has oversize books, if this many of their three figures are filled in.
pub fn gives_oversize(filled: Int) -> Bool {
  match filled {
    0 => false
    3 => true
    else => fail Fault.partly_oversize
  }
}

// What would be misfiled or mislabeled in a saved subject's call number, if anything.
pub fn Subject.call_fault(self) -> Text? {
  _ = checked_call(@call) catch fault { return fault.said_of("“{@name}”") }
  none
}
