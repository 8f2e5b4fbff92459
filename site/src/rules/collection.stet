// The library's subjects, which are always in call number order.
import ./call_number { filing_key }
import ./kind { Kind }
import ./subject { Figures, Subject, Years }
import ./units { Feet }

pub type Collection { pub readonly subjects: List<Subject> }
  claim every later in 0..@subjects.size {
    every earlier in 0..later {
      filing_key(@subjects[earlier].call) <= filing_key(@subjects[later].call)
    }
  }

// A collection is saved as its list of subjects, which is put in order again as it's read.
pub Collection is StandIn {
  fn stand_in(self) -> List<Subject> { @subjects }
  fn from_stand_in(take subjects: List<Subject>) -> Collection? { Collection(subjects) }
}

// Subjects that have the same call number keep the order that they're given in.
pub fn Collection.new(subjects: [Subject] = []) -> Collection {
  claim is_permutation(result.subjects, subjects)

  Collection { subjects: subjects.sorted_by(subject => filing_key(subject.call)) }
}

pub fn Collection.add(edit self, added: [Subject]) {
  claim is_permutation(@subjects, old @subjects + added)

  self = Collection(@subjects + added)
}

// What a form was opened on is no longer there, since another tab has changed it.
pub data Outdated {}

// Adds a subject, or puts it in place of `replacing`.
pub fn Collection.put(edit self, subject: Subject, replacing: Subject? = none) {
  spec before = old @subjects
  claim fails == (replacing is some(original) and not before.has(original))
  claim if fails {
    @subjects == before
  } else if replacing is some(original) {
    any i, it in before {
      it == original and is_permutation(@subjects, before.with_item_at(i, subject))
    }
  } else {
    is_permutation(@subjects, before + [subject])
  }

  // A form never overwrites figures that it didn't show, or counts its subject twice.
  claim every it in before { it == replacing or @subjects.has(it) }
  claim if replacing is not none { @subjects.size == before.size }

  var subjects = copy @subjects
  match replacing {
    some(original) => subjects[@subjects.find(original) else fail Outdated {}] = subject
    none => subjects.push(subject)
  }

  self = Collection(subjects)
}

pub fn Collection.remove(edit self, subject: Subject) {
  spec before = old @subjects
  claim fails == not before.has(subject)
  claim if fails {
    @subjects == before
  } else {
    any i, it in before { it == subject and @subjects == before.without(i) }
  }

  claim every it in before { it == subject or @subjects.has(it) }

  @subjects.remove(@subjects.find(subject) else fail Outdated {})
}

pub fn Collection.figures(self, kind: Kind) -> List<Figures> {
  @subjects.map(subject => subject.figures(kind))
}

pub fn Collection.has_oversize(self) -> Bool { @subjects.any(it => it.oversize is not none) }

pub fn Collection.growth(self) -> Feet { @subjects.sum(it => it.total_growth()) }

// The length of all the books, of both kinds.
pub fn Collection.length_after(self, years: Years) -> Feet {
  claim result.units
    == @subjects.sum(it => it.figures(:regular).length_after(years).units)
      + @subjects.sum(it => it.figures(:oversize).length_after(years).units)

  @subjects.sum(it => it.figures(:regular).length_after(years))
    + @subjects.sum(it => it.figures(:oversize).length_after(years))
}
