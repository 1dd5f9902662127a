// Finds what to ask about the readings: those that contradict each other, a new meter that may be
// marked twice, and high use. scenes.stet chooses the fix to suggest.
import ./answers { Answers }
import ./bills { Bill }
import ./fixes { Fix, with_fix }
import ./pace { Limit, ends_over_the_limit, stretch_between, usual_pace }
import ./readings { Mark, Reading, replacements_in, step, trusted_marks }
import ./scenes { Proposal, Scene }
import ./timeline { Timeline, first_conflict }

pub type Suggestion =
  | fix(Fix)    // For a contradiction or for high use.
  | same_meter  // For a second mark of one new meter.

// A suggestion for one of two trusted readings, `from` and `to`, that don't fit together.
pub data Question { reading: Reading, suggestion: Suggestion, from: Mark, to: Mark }

fn question_for(proposal: Proposal) -> Question {
  Question {
    reading: proposal.reading,
    suggestion: :fix(proposal.fix),
    from: proposal.from,
    to: proposal.to,
  }
}

pub fn Question.is_conflict(self) -> Bool { step(@from, @to) == :conflict }

// A printed read's number can only be changed on its bill.
pub fn Question.is_for_the_bill(self) -> Bool {
  @reading.is_printed() and @suggestion is :fix(:correct(_))
}

// While `is_preview`, the trusted readings conflict, and the timeline is what it would be if the
// owner took the suggestion for each conflict.
pub data Review { questions: List<Question>, timeline: Timeline, is_preview: Bool }

// Whether the stretch that ends at a mark is over the limit, and the owner hasn't accepted it.
spec fn is_unanswered(
  marks: [Mark],
  at: Int,
  readings: [Reading],
  bills: [Bill],
  answers: Answers,
) -> Bool {
  require 1 <= at < marks.size

  stretch_between(marks[at - 1], marks[at]) is some(stretch)
    and Limit.of(marks, bills).is_passed_by(stretch)
    and not answers.accepts_stretch(marks, at, readings)
}

pub fn review(readings: [Reading], bills: [Bill], answers: Answers) -> Review {
  claim result.is_preview == (first_conflict(trusted_marks(readings)) is not none)
  claim result.is_preview or result.timeline.marks == trusted_marks(readings)

  // There's a question for as long as readings conflict, or a stretch over the limit is unanswered.
  spec trusted = trusted_marks(readings)
  claim if result.questions.is_empty() {
    not result.is_preview
      and every at in 1..trusted.size { not is_unanswered(trusted, at, readings, bills, answers) }
  }

  marks = trusted_marks(readings)
  pace = usual_pace(marks, bills)
  if Timeline.of(marks) is some(timeline) {
    questions =
      second_marks(readings, marks, answers) + doubts(readings, marks, bills, answers, pace)
    return Review { questions, timeline, is_preview: false }
  }

  (questions, mended) = conflicts(readings, pace, ends_over_the_limit(marks, bills))
  timeline = Timeline.of(trusted_marks(mended)) else panic("a conflict was left")
  later = second_marks(mended, timeline.marks, answers)
    + doubts(mended, timeline.marks, bills, answers, pace)
  Review { questions: questions + later, timeline, is_preview: true }
}

// Resolves the conflicts one at a time, so that one mistake raises only one question. This ends
// because a reading that's asked about for a second time is set aside.
fn conflicts(
  readings: [Reading],
  pace: F64,
  suspects: Set<Int>,
) -> (List<Question>, List<Reading>) {
  claim if first_conflict(trusted_marks(readings)) is not none { not result.0.is_empty() }

  var questions = List<Question>(), mended: List<Reading> = readings
  loop {
    marks = trusted_marks(mended)
    at = first_conflict(marks) else return (questions, mended)
    var proposal = Scene.around(mended, marks, at, pace).resolution(suspects)
    if questions.any(it => it.reading.id == proposal.reading.id) { proposal.fix = :set_aside }
    mended = with_fix(mended, proposal.reading.id, proposal.fix)
    questions.push(question_for(proposal))
  }
}

// Questions about new meters that may have been marked already, on an earlier reading.
fn second_marks(readings: [Reading], marks: [Mark], answers: Answers) -> List<Question> {
  replacements = replacements_in(readings)
  var questions = List<Question>()
  for at in 1..marks.size {
    (from, to) = (marks[at - 1], marks[at])
    if from.day == to.day or to.dial < from.dial or answers.new_meters.has(to.seen()) { continue }
    reading = replacements.first_where(it => it.is_trusted and it.seen() == to.seen()) else continue
    if from.meter < to.meter and replacements.any(it => it.day < to.day) {
      questions.push(Question { reading, suggestion: :same_meter, from, to })
    }
  }

  questions
}

// Use has to be this many times the usual before it's doubted. Low use alone never is, since people
// go away.
const doubtful_ratio = 1.5

// A fix has to explain this much more than it assumes.
const benefit_of_the_doubt = 0.5

// Questions about readings that could be right, but would make far more sense if they weren't. A
// stretch that's over the limit gets no benefit of the doubt, and is asked about even with no fix.
fn doubts(
  readings: [Reading],
  marks: [Mark],
  bills: [Bill],
  answers: Answers,
  pace: F64,
) -> List<Question> {
  claim if result.is_empty() {
    every at in 1..marks.size { not is_unanswered(marks, at, readings, bills, answers) }
  }

  limit = Limit.of(marks, bills)
  var questions = List<Question>()
  for at in 1..marks.size {
    invariant if questions.is_empty() {
      every done in 1..at { not is_unanswered(marks, done, readings, bills, answers) }
    }

    stretch = stretch_between(marks[at - 1], marks[at]) else continue
    is_over = limit.is_passed_by(stretch)

    // One wrong reading upsets the stretches on both sides of it. So if the last question ends
    // where this stretch starts, its answer may mend this one too, and mere high use waits for
    // that.
    follows_a_question = questions.last().map(it => it.to.seen()) == marks[at - 1].seen()
    is_high = stretch.ratio_to(pace) >= doubtful_ratio and not follows_a_question
    if not (is_over or is_high) or answers.accepts_stretch(marks, at, readings) { continue }
    scene = Scene.around(readings, marks, at, pace)
    if is_over {
      questions.push(question_for(scene.explanation(margin: 0.0) else scene.worse_reading()))
    } else if scene.explanation(margin: benefit_of_the_doubt) is some(proposal) {
      questions.push(question_for(proposal))
    }
  }

  questions
}
