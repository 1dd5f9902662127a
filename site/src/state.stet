// The household's records, which are saved in the browser, and all that follows from them.
import storage
import extra/undo
import widgets/toasts
import ./rules/answering
import ./rules/bill_entry { overlap_mistake }
import ./rules/bills { Bill }
import ./rules/days { Day }
import ./rules/entries { mistake }
import ./rules/example { example }
import ./rules/household { Household, Opened }
import ./rules/logbook { Changeover, Logbook }
import ./rules/loose_ends { find_loose_ends }
import ./rules/missing_reads { find_missing_reads }
import ./rules/questions { Question, Suggestion }
import ./rules/rates { Rate }
import ./rules/readings { Mark, Reading }
import ./rules/settling { remaining_statement, settled_bills }
import ./rules/wording { date }

var history = undo.History<Household>.new(max_steps: 200)

// Whether the history's latest step is for a field that's still being typed in.
var is_typing = false

// Undo would erase another tab's work, so a change from there ends the history.
live saved = storage.slot("household", example(), on.outside_change: forget_history())

pub live household = @saved.value
pub live account = @household.account
pub live logbook = @household.all_readings()
pub live review = questions.review(@logbook.all, @household.bills.all, @household.answers)
pub live statement = remaining_statement(@household, @review.timeline)
live settled = settled_bills(@household)
pub live settled_count = @settled.size
pub live is_all_settled = @settled_count > 0 and @statement.lines.is_empty()

pub live missing_reads =
  find_missing_reads(@statement.lines, @review.timeline, @logbook.all, @household.skipped_reads)

pub live loose_ends =
  find_loose_ends(@statement.lines, @settled, @logbook.all, @review.timeline.marks, @missing_reads)

pub live is_unreadable = @saved.is_unreadable
pub live can_undo = @history.can_undo()
pub live can_redo = @history.can_redo()

// Makes one step that can be undone. If it fails, nothing is changed.
pub fn change<E>(make_change: pure fn(edit Household) fails E) fails E {
  before = @saved.change(current => {
    var changed = copy current
    make_change(edit changed)
    replace(edit current, changed)
  })

  if before != @household { @history.record(before) }
}

// Saves at each key. All that's typed until `stop_typing` is one step.
pub fn change_by_typing(make_change: pure fn(edit Household)) {
  if @is_typing { return @saved.change(make_change) }
  before = copy @household
  change(make_change)
  @is_typing = @household != before
}

pub fn stop_typing() { @is_typing = false }

fn forget_history() {
  @history.clear()
  stop_typing()
}

pub fn undo_change() {
  var restored = copy @household
  if @history.undo(edit restored) { @saved.set(restored) }
}

pub fn redo_change() {
  var restored = copy @household
  if @history.redo(edit restored) { @saved.set(restored) }
}

// The readings that it's given include the reads on the bills.
fn change_readings<E>(make_change: pure fn(edit Logbook) fails E) fails E {
  change(it => it.change_readings(make_change))
}

pub fn take_suggestion(id: Int, suggestion: Suggestion) {
  change_readings(it => answering.take_suggestion(edit it, id, suggestion))
}

pub fn dismiss(question: Question) { change(it => answering.dismiss(edit it, question)) }

pub fn set_trust(id: Int, is_trusted: Bool) { change_readings(it => it.set_trust(id, is_trusted)) }

pub fn skip_read(day: Day) { change(it => it.skip_read(day)) }

const changed_elsewhere = "That was changed in another tab. Cancel, and open it again."

fn refuse_if_superseded(current: Household, opened: Opened) {
  if current.has_superseded(opened) { fail mistake(changed_elsewhere) }
}

fn remove(edit current: Household, opened: Opened) {
  refuse_if_superseded(current, opened)
  match opened {
    :reading(reading) => current.readings.remove(reading.id)
    :bill(bill) => current.delete_bill(bill.from)
    :rate(rate) => current.rates.remove(rate.from)
  }
}

pub fn save_reading(reading: Reading, replacing: Reading?) {
  change(it => {
    opened = replacing else return it.readings.add(reading)
    refuse_if_superseded(it, :reading(opened))
    it.change_readings(all => all.amend(reading))
  })
}

// `opened` has the readings from the one mark's day to the other's, as they were when the form
// opened.
pub fn save_changeover(
  last_seen: Mark,
  first_seen: Mark,
  opened: [Reading],
  changeover: Changeover,
) {
  change_readings(it => {
    if it.between(last_seen.day, first_seen.day) != opened { fail mistake(changed_elsewhere) }

    it.add_changeover(last_seen, first_seen, changeover)
  })
}

pub fn save_bill(bill: Bill, replacing: Bill?) {
  change(it => {
    if replacing is some(opened) { refuse_if_superseded(it, :bill(opened)) }
    it.save_bill(bill, replacing) catch e { fail overlap_mistake(e) }
  })
}

pub fn save_rate(rate: Rate, replacing: Rate?) {
  change(it => {
    if replacing is some(opened) { remove(edit it, :rate(opened)) }
    if not it.rates.add(rate) {
      fail mistake("Another rate already starts on {date(rate.from)}.")
    }
  })
}

// Deletes a record, and offers to bring it back as long as nothing else has changed since.
pub fn delete(opened: Opened, message: Str) {
  before = copy @household
  change(it => remove(edit it, opened))
  offer_to_restore(before, message)
}

action offer_to_restore(before: Household, message: Text) {
  overlap if running

  after = copy @household
  if not await toasts.show_with_button(message, "Take it back") { return }
  if @household == after {
    change(it => it = copy before)
  } else {
    toasts.show("There are later changes. Use Undo to step back.")
  }
}
