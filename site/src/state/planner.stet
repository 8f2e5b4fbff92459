// The plan that's open. It's saved in the browser at each change, and every change can be undone.
import json
import locale
import storage
import extra/undo
import ../rules/kind { both }
import ../rules/outlook { Outlook }
import ../rules/plan { Plan, Year }
import ../rules/sample
import ../rules/walk { legs_of }

const slot_key = "plan"

pub var this_year: Year = Year.of(locale.local_date(Clock.now())?.year else 0) else 2027

var history = undo.History<Plan>.new(max_steps: 200)

// A change that's being shown in the middle of a gesture, and hasn't been saved.
var draft: Plan? = none

live saved = storage.slot(
  slot_key,
  sample.plan(@this_year),
  shows_notice: false,
  on.outside_change: forget_history(),
)

pub live current = @draft else @saved.value
pub live saved_outlook = Outlook(@saved.value)
pub live outlook = if @draft is some(shown) { Outlook(shown) } else { @saved_outlook }
live floor = @current.floor
pub live legs = both(kind => legs_of(@floor, kind))
pub live can_undo = @history.can_undo()
pub live can_redo = @history.can_redo()
pub live is_unsaved = @saved.has_failed
pub live is_unreadable = @saved.is_unreadable
pub live is_sample = @saved.value == sample.plan(@this_year)

// Makes a change as one step. If it fails, the plan stays as it was.
pub fn change<E>(make_change: fn(edit Plan) fails E) fails E {
  var changed = latest()
  @history.change(edit changed, make_change)
  @saved.set(changed)
}

// Shows a change without making it, in place of any that was being shown. Only gesture.stet calls
// this.
pub fn preview(make_change: fn(edit Plan)) {
  var changed = @saved.value
  make_change(edit changed)
  @draft = changed
}

pub fn end_preview() { @draft = none }

pub fn step_back() {
  var changed = latest()
  if @history.undo(edit changed) { @saved.set(changed) }
}

pub fn step_forward() {
  var changed = latest()
  if @history.redo(edit changed) { @saved.set(changed) }
}

// A tab that was asleep may not have heard of another tab's changes.
pub fn latest() -> Plan {
  end_preview()
  @saved.read_again()
  @saved.value
}

// Every saved plan that couldn't be read and that the browser still has, with the latest last. One
// stays in the slot until the next save, which moves it to "plan.unread", "plan.unread.2" and so
// on.
pub fn unreadable_texts() -> List<Text> {
  keys = Storage.keys(:local).filter(key => key.starts_with("{slot_key}.unread"))
  set_aside = keys.sorted_by(key => (key.size, key[..])).filter_map(key => Storage.get(:local, key))
  if Storage.get(:local, slot_key) is some(text) and json.try_decode<Plan>(text) is none {
    return set_aside.filter(other => other != text) + [text]
  }

  set_aside
}

// Undo would otherwise erase what another tab has done.
fn forget_history() {
  end_preview()
  @history.clear()
}
