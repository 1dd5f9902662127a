// Finds readings that look wrong, and the likeliest reason for each. Every possible fix is tried on
// the readings nearby, and the one that leaves the steadiest use for the least unlikely story wins.
import ./answers { Answers }
import ./bills { Bill }
import ./logbook { Logbook }
import ./misreads { Guess, guesses }
import ./pace { Limit, ends_over_the_limit, strangeness, stretch_between, usual_pace }
import ./readings { Mark, Reading, replacements_in, step, trusted_marks }
import ./timeline { Timeline, first_conflict }

pub type Fix = correct(Guess) | rollover | new_meter | same_meter | set_aside

// A suggestion for one of two trusted readings, `from` and `to`, that don't fit together.
pub data Question { reading: Reading, fix: Fix, from: Mark, to: Mark }

pub fn Question.is_conflict(self) -> Bool { step(@from, @to) == :conflict }

// A printed read's number can only be changed on its bill.
pub fn Question.is_for_the_bill(self) -> Bool { @reading.is_printed() and @fix is :correct(_) }

pub fn fixed(reading: Reading, fix: Fix) -> Reading {
  // A fix changes only what the owner was asked about.
  claim (result.id, result.day) == (reading.id, reading.day)
  claim result.dial == if fix is :correct(guess) { guess.dial } else { reading.dial }
  claim result.is_trusted == (reading.is_trusted and fix != :set_aside)
  claim result.event == reading.event
    or fix == :rollover
    or fix == :new_meter
    or (fix == :same_meter and reading.event == :new_meter)
  claim if fix == :rollover { result.event == :rollover }
  claim if fix == :new_meter { result.event == :new_meter }
  claim if fix == :same_meter and reading.event == :new_meter {
    result == Reading { ..reading, event: :nothing }
  }

  match fix {
    :correct(guess) => Reading {
      ..reading,
      dial: guess.dial,
      first_written: reading.first_written else reading.dial,
      is_confirmed: true,
    }
    :rollover => Reading { ..reading, event: :rollover }
    :new_meter => Reading { ..reading, event: :new_meter }
    :same_meter if reading.event == :new_meter => Reading { ..reading, event: :nothing }
    :same_meter => reading
    :set_aside => Reading { ..reading, is_trusted: false }
  }
}

// Readings that agree share a new meter's mark, so it's only cleared once it's off them all.
pub fn apply_fix(edit logbook: Logbook, id: Int, fix: Fix) {
  asked = logbook.get(id) else return
  for reading in logbook.all.filter(
    it => it.id == id or (fix == :same_meter and it.seen() == asked.seen())
  ) {
    logbook.update(fixed(reading, fix))
  }
}

fn with_fix(readings: [Reading], id: Int, fix: Fix) -> List<Reading> {
  readings.map(reading => if reading.id == id { fixed(reading, fix) } else { reading })
}

// While `is_preview`, the trusted readings conflict, and the timeline is what it would be if the
// owner took the suggestion for each conflict.
pub data Review { questions: List<Question>, timeline: Timeline, is_preview: Bool }

// Whether the stretch that ends at a mark is over the limit, and the owner hasn't accepted it.
spec fn is_unanswered(
  marks: [Mark],
  at: Int,
  readings: [Reading],
  bills: [Bill],
  answers: Answers,
) -> Bool {
  require 1 <= at < marks.size

  stretch_between(marks[at - 1], marks[at]) is some(stretch)
    and Limit.of(marks, bills).is_passed_by(stretch)
    and not answers.accepts_stretch(marks, at, readings)
}

pub fn review(readings: [Reading], bills: [Bill], answers: Answers) -> Review {
  claim result.is_preview == (first_conflict(trusted_marks(readings)) is not none)
  claim result.is_preview or result.timeline.marks == trusted_marks(readings)

  // There's a question for as long as readings conflict, or a stretch over the limit is unanswered.
  spec trusted = trusted_marks(readings)
  claim if result.questions.is_empty() {
    not result.is_preview
      and every at in 1..trusted.size { not is_unanswered(trusted, at, readings, bills, answers) }
  }

  marks = trusted_marks(readings)
  pace = usual_pace(marks, bills)
  if Timeline.of(marks) is some(timeline) {
    questions =
      second_marks(readings, marks, answers) + doubts(readings, marks, bills, answers, pace)
    return Review { questions, timeline, is_preview: false }
  }

  (questions, mended) = conflicts(readings, pace, ends_over_the_limit(marks, bills))
  timeline = Timeline.of(trusted_marks(mended)) else panic("a conflict was left")
  later = second_marks(mended, timeline.marks, answers)
    + doubts(mended, timeline.marks, bills, answers, pace)
  Review { questions: questions + later, timeline, is_preview: true }
}

// Resolves the conflicts one at a time, so that one mistake raises only one question. This ends
// because a reading that's asked about for a second time is set aside.
fn conflicts(
  readings: [Reading],
  pace: F64,
  suspects: Set<Int>,
) -> (List<Question>, List<Reading>) {
  claim if first_conflict(trusted_marks(readings)) is not none { not result.0.is_empty() }

  var questions = List<Question>(), mended: List<Reading> = readings
  loop {
    marks = trusted_marks(mended)
    at = first_conflict(marks) else return (questions, mended)
    var scene = Scene.around(mended, marks, at, pace)
    scene.suspects = [scene.from.id, scene.to.id].filter(id => suspects.has(id))
    var question = scene.best_question(_ => true) else scene.question(scene.to, :set_aside)
    if questions.any(it => it.reading.id == question.reading.id) { question.fix = :set_aside }
    mended = with_fix(mended, question.reading.id, question.fix)
    questions.push(question)
  }
}

// Questions about new meters that may have been marked already, on an earlier reading.
fn second_marks(readings: [Reading], marks: [Mark], answers: Answers) -> List<Question> {
  replacements = replacements_in(readings)
  var questions = List<Question>()
  for at in 1..marks.size {
    (from, to) = (marks[at - 1], marks[at])
    if from.day == to.day or to.dial < from.dial or answers.new_meters.has(to.seen()) { continue }
    reading = replacements.first_where(it => it.is_trusted and it.seen() == to.seen()) else continue
    if from.meter < to.meter and replacements.any(it => it.day < to.day) {
      questions.push(Question { reading, fix: :same_meter, from, to })
    }
  }

  questions
}

// Use has to be this many times the usual before it's doubted. Low use alone never is, since people
// go away.
const doubtful_ratio = 1.5

// A fix has to explain this much more than it assumes.
const benefit_of_the_doubt = 0.5

// Questions about readings that could be right, but would make far more sense if they weren't. A
// stretch that's over the limit gets no benefit of the doubt, and is asked about even with no fix.
fn doubts(
  readings: [Reading],
  marks: [Mark],
  bills: [Bill],
  answers: Answers,
  pace: F64,
) -> List<Question> {
  claim if result.is_empty() {
    every at in 1..marks.size { not is_unanswered(marks, at, readings, bills, answers) }
  }

  limit = Limit.of(marks, bills)
  var questions = List<Question>()
  for at in 1..marks.size {
    invariant if questions.is_empty() {
      every done in 1..at { not is_unanswered(marks, done, readings, bills, answers) }
    }

    stretch = stretch_between(marks[at - 1], marks[at]) else continue
    is_over = limit.is_passed_by(stretch)
    is_high = stretch.ratio_to(pace) >= doubtful_ratio
      and questions.last().map(it => it.to.seen()) != marks[at - 1].seen()
    if not (is_over or is_high) or answers.accepts_stretch(marks, at, readings) { continue }
    scene = Scene.around(readings, marks, at, pace)
    if is_over {
      questions.push(scene.explanation(margin: 0.0) else scene.worse_reading())
    } else if scene.explanation(margin: benefit_of_the_doubt) is some(question) {
      questions.push(question)
    }
  }

  questions
}

// Two readings that don't fit together, with their neighbors. In a conflict, `suspects` has the id
// of either one that's also at the end of a stretch over the limit.
data Scene { from: Mark, to: Mark, readings: List<Reading>, pace: F64, suspects: List<Int> = [] }

fn Scene.around(readings: [Reading], marks: [Mark], at: Int, pace: F64) -> Scene {
  (from, to) = (marks[at - 1], marks[at])

  // A second reading that agrees says nothing new, so it doesn't count as a neighbor.
  first = marks[..at].last_where(it => it.seen() != from.seen()) else from
  last = marks[at..].first_where(it => it.seen() != to.seen()) else to
  nearby = readings.filter(reading => first.day <= reading.day <= last.day)
  Scene { from, to, readings: nearby, pace }
}

fn Scene.question(self, mark: Mark, fix: Fix) -> Question {
  reading = @readings.first_where(it => it.id == mark.id) else panic("a mark has a reading")
  Question { reading, fix, from: @from, to: @to }
}

fn Scene.best_question(self, may_ask: fn(Reading) -> Bool) -> Question? {
  var best: Question? = none, lowest = 0.0
  for question in @possible_questions() {
    if not may_ask(question.reading) or not @resolves(question) { continue }
    cost = @cost(question)
    if best is none or cost < lowest { (best, lowest) = (question, cost) }
  }

  best
}

// The best fix for a reading that isn't confirmed, if it explains `margin` more than it assumes.
fn Scene.explanation(self, margin: F64) -> Question? {
  question = try @best_question(reading => not reading.is_confirmed)
  if @cost(question) + margin < @misfit(@readings) { question } else { none }
}

// Suggests setting aside whichever of the two the rest fit better without.
fn Scene.worse_reading(self) -> Question {
  (earlier, later) = (@question(@from, :set_aside), @question(@to, :set_aside))
  if @cost(earlier) < @cost(later) { earlier } else { later }
}

fn Scene.possible_questions(self) -> List<Question> {
  var all: List<Question> = [@question(@to, :set_aside), @question(@from, :set_aside)]
  all.push(@question(@to, :new_meter))

  // No meter has fewer than four digits.
  if @to.dial < @from.dial and @from.dial >= 1000 { all.push(@question(@to, :rollover)) }

  // Of two readings from one day, the owner should choose one rather than rewrite the other.
  if @from.day == @to.day {
    // Nothing says which was taken first, so either could be a new meter's.
    all.push(Question { ..@question(@from, :new_meter), from: @to, to: @from })
    return all
  }

  for mark in [@to, @from] {
    for guess in @guesses_for(mark) { all.push(@question(mark, :correct(guess))) }
  }

  all
}

// An extra digit is most often the tenths, so no other is dropped unless the last can't be. That
// goes for a first digit that's taken for a zero too, which comes to the same number.
fn Scene.guesses_for(self, mark: Mark) -> List<Guess> {
  all = guesses(mark.dial)
  without_tenths = Guess { dial: mark.dial / 10, slip: :extra_digit }
  if is_contradicted(mark.id, with_fix(@readings, mark.id, :correct(without_tenths))) { return all }
  shorter = all.filter(guess => guess.slip == :extra_digit).map(guess => guess.dial)
  all.filter(guess => guess == without_tenths or not shorter.has(guess.dial))
}

fn is_contradicted(id: Int, readings: [Reading]) -> Bool {
  marks = trusted_marks(readings)
  for i in 1..marks.size {
    (from, to) = (marks[i - 1], marks[i])
    if (from.id == id or to.id == id) and step(from, to) == :conflict { return true }
  }

  false
}

fn Scene.after(self, question: Question) -> List<Reading> {
  with_fix(@readings, question.reading.id, question.fix)
}

// A fix has to end a conflict if there is one, and mustn't start another.
fn Scene.resolves(self, question: Question) -> Bool {
  count_conflicts(@after(question)) < max(count_conflicts(@readings), 1)
}

fn count_conflicts(readings: [Reading]) -> Int {
  marks = trusted_marks(readings)
  var count = 0
  for i in 1..marks.size {
    if step(marks[i - 1], marks[i]) == :conflict { count += 1 }
  }

  count
}

// A conflict is as strange as twenty times the usual use.
fn Scene.misfit(self, readings: [Reading]) -> F64 {
  strangeness(trusted_marks(readings), @pace) + 8.0 * F64(count_conflicts(readings))
}

fn Scene.cost(self, question: Question) -> F64 {
  @misfit(@after(question)) + @unlikeliness(question) - @suspicion(question)
}

// A reading that's too far from one neighbor, and contradicts the other, is likely the wrong one.
fn Scene.suspicion(self, question: Question) -> F64 {
  is_suspect = @suspects.has(question.reading.id) and not question.reading.is_confirmed
  if is_suspect and question.fix is :correct(_) | :set_aside { 2.5 } else { 0.0 }
}

// How much a fix asks us to believe, on the same scale as `strangeness`.
fn Scene.unlikeliness(self, question: Question) -> F64 {
  match question.fix {
    :rollover | :same_meter => 0.0
    :correct(guess) => match guess.slip {
      :swapped => 0.8
      :off_by_one | :look_alike | :extra_digit => 0.9
      :wrong_digit => 1.4
    }
    :new_meter => if could_have_started_at_zero(question.from, question.to, @pace) {
      1.0
    } else {
      5.0
    }
    :set_aside => if question.reading.reader == :household { 4.0 } else { 4.1 }
  }
}

fn could_have_started_at_zero(from: Mark, to: Mark, pace: F64) -> Bool {
  to.dial < from.dial and F64(to.dial) <= 2.0 * pace * F64(to.day - from.day + 1)
}
