// What each of the two answers to a question changes in the records.
import ./fixes { fixed, with_fix }
import ./household { Household }
import ./logbook { Logbook }
import ./questions { Question, Suggestion }

// The owner agrees with the suggestion for the reading that has this id.
pub fn take_suggestion(edit logbook: Logbook, id: Int, suggestion: Suggestion) {
  // A fix does just what it was tried as doing, and what a preview takes it to do.
  claim if suggestion is :fix(fix) { logbook.all == with_fix((old logbook).all, id, fix) }

  asked = logbook.get(id) else return
  match suggestion {
    :fix(fix) => logbook.update(fixed(asked, fix))
    :same_meter => logbook.clear_new_meter(asked.seen())
  }
}

// The owner says that it's right as it is.
pub fn dismiss(edit household: Household, question: Question) {
  match question.suggestion {
    :fix(_) => household.accept_stretch(question.from, question.to)
    :same_meter => household.accept_new_meter(question.to)
  }
}
