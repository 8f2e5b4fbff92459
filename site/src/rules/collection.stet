// The library's subjects, which are always in call number order.
import json { Json }
import ./call_number { CallNumber, filing_key }
import ./kind { Kind }
import ./units { Feet, Height }

pub type Name = Text where not it.is_blank(), "Enter a name."
pub type Length = Feet where 0 <= it <= 1_000_000, "Enter from 0 to 1,000,000 feet."

// The feet that are bought in a year, less those that are discarded.
pub type Growth = Feet where -100_000 <= it <= 100_000, "Enter from -100,000 to 100,000 feet."

// A number of years after the collection was measured.
pub type Years = Int where 0 <= it <= 1_000

// A subject's books of one kind. `height` is that of the tallest.
pub data Figures is Json { length: Length, growth: Growth, height: Height }

// The books' length in hundredths of a foot, worked out a year at a time. Each year adds their
// growth, but no more can be discarded than is there.
pub spec fn year_by_year(figures: Figures, years: Int) -> Int {
  if years <= 0 { return figures.length.units }
  max(0, year_by_year(figures, years - 1) + figures.growth.units)
}

// A subject that's being weeded shrinks to nothing, and stays there.
pub fn Figures.length_after(self, years: Years) -> Feet {
  claim result.units == year_by_year(self, years)

  max(0, @length + @growth * years)
}

// The oversize books are in addition to the regular ones.
pub data Subject { call: CallNumber, name: Name, regular: Figures, oversize: Figures? = none }

// A saved subject has its regular figures beside its name.
pub data SavedSubject is Json {
  call: CallNumber,
  name: Name,
  length: Length,
  growth: Growth,
  height: Height,
  oversize: Figures? = none,
}

pub Subject is StandIn {
  fn stand_in(self) -> SavedSubject {
    Figures { length, growth, height } = @regular
    SavedSubject { call: @call, name: @name, length, growth, height, oversize: @oversize }
  }

  fn from_stand_in(take saved: SavedSubject) -> Subject? {
    SavedSubject { call, name, length, growth, height, oversize } = take saved
    Subject { call, name, regular: Figures { length, growth, height }, oversize }
  }
}

// With no length and no growth, the height decides nothing.
const no_books = Figures { length: 0, growth: 0, height: 1 }

pub fn Subject.figures(self, kind: Kind) -> Figures {
  claim if kind == :regular {
    result == @regular
  } else {
    result == @oversize or (@oversize is none and result.length == 0 and result.growth == 0)
  }

  match kind {
    :regular => @regular
    :oversize => @oversize else no_books
  }
}

// These two count the books of both kinds.
pub fn Subject.total_length(self) -> Feet { Kind.all.sum(kind => @figures(kind).length) }
pub fn Subject.total_growth(self) -> Feet { Kind.all.sum(kind => @figures(kind).growth) }

// Whether the subject is listed among the sections of this kind.
pub fn Subject.is_listed_as(self, kind: Kind) -> Bool {
  match kind {
    :regular => @oversize is none or @regular.length != 0 or @regular.growth != 0
    :oversize => @oversize is not none
  }
}

pub fn Subject.section_name(self, kind: Kind) -> Text {
  match kind {
    :regular => @name
    :oversize => "Oversize {@name}"
  }
}

pub type Collection { pub readonly subjects: List<Subject> }
  claim every later in 0..@subjects.size {
    every earlier in 0..later {
      filing_key(@subjects[earlier].call) <= filing_key(@subjects[later].call)
    }
  }

// A collection is saved as its list of subjects, which is put in order again as it's read.
pub Collection is StandIn {
  fn stand_in(self) -> List<Subject> { @subjects }
  fn from_stand_in(take subjects: List<Subject>) -> Collection? { Collection(subjects) }
}

// Subjects that have the same call number keep the order that they're given in.
pub fn Collection.new(subjects: [Subject] = []) -> Collection {
  claim is_permutation(result.subjects, subjects)

  Collection { subjects: subjects.sorted_by(subject => filing_key(subject.call)) }
}

pub fn Collection.add(edit self, added: [Subject]) {
  claim is_permutation(@subjects, old @subjects + added)

  self = Collection(@subjects + added)
}

// What a form was opened on is no longer there, since another tab has changed it.
pub data Outdated {}

// Adds a subject, or puts it in place of `replacing`.
pub fn Collection.put(edit self, subject: Subject, replacing: Subject? = none) {
  spec before = old @subjects
  claim fails == (replacing is some(original) and not before.has(original))
  claim if fails {
    @subjects == before
  } else if replacing is some(original) {
    any i, it in before {
      it == original and is_permutation(@subjects, before.with_item_at(i, subject))
    }
  } else {
    is_permutation(@subjects, before + [subject])
  }

  // A form never overwrites figures that it didn't show, or counts its subject twice.
  claim every it in before { it == replacing or @subjects.has(it) }
  claim if replacing is not none { @subjects.size == before.size }

  var subjects = copy @subjects
  match replacing {
    some(original) => subjects[@subjects.find(original) else fail Outdated {}] = subject
    none => subjects.push(subject)
  }

  self = Collection(subjects)
}

pub fn Collection.remove(edit self, subject: Subject) {
  spec before = old @subjects
  claim fails == not before.has(subject)
  claim if fails {
    @subjects == before
  } else {
    any i, it in before { it == subject and @subjects == before.without(i) }
  }

  claim every it in before { it == subject or @subjects.has(it) }

  @subjects.remove(@subjects.find(subject) else fail Outdated {})
}

pub fn Collection.figures(self, kind: Kind) -> List<Figures> {
  @subjects.map(subject => subject.figures(kind))
}

pub fn Collection.has_oversize(self) -> Bool { @subjects.any(it => it.oversize is not none) }

pub fn Collection.growth(self) -> Feet { @subjects.sum(it => it.total_growth()) }

// The length of all the books, of both kinds.
pub fn Collection.length_after(self, years: Years) -> Feet {
  claim result.units
    == @subjects.sum(it => it.figures(:regular).length_after(years).units)
      + @subjects.sum(it => it.figures(:oversize).length_after(years).units)

  @subjects.sum(it => it.figures(:regular).length_after(years))
    + @subjects.sum(it => it.figures(:oversize).length_after(years))
}
