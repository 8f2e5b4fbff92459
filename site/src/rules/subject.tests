import ./fixtures { disguises, subject_at }

test "a saved call number has to begin with something" {
  expect CallNumber.of(each("", "  ", "-599")) is none
}

test "a call number or a name with nothing to see may be saved, but not entered" {
  expect CallNumber.of("\u{200e}") is not none and Name.of("\u{200e}") is not none
  for (unseen, _) in disguises("") {
    expect checked_call(unseen) fails :no_call
    expect checked_name(unseen) fails :no_name
    expect CallField.of(unseen) is none and NameField.of(unseen) is none
  }
}

test "a range that would be misfiled may be saved, but is pointed out, and can't be entered" {
  call: CallNumber = each("930-99", "REF-500", "J-500-599", "—", "\u{200b}-599")
  expect checked_call(call) fails :bad_range(_)
  expect subject_at(call, 5).call_fault() is some(said) and said.starts_with("“{visible(call)}” ")
}

test "a call number is entered as it's written, and a name without the spaces round it" {
  expect checked_call("920 A–Z") == "920 A–Z" and subject_at("920 A–Z", 5).call_fault() is none
  expect checked_name(" Law ") == "Law"
}

test "an entry has all three oversize figures, or none" {
  expect gives_oversize(3) and not gives_oversize(0)
  expect gives_oversize(each(1, 2)) fails :partly_oversize
}
