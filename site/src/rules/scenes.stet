// Chooses the likeliest reason that two readings don't fit together. Every possible fix is tried on
// the readings nearby, and the one that leaves the steadiest use for the least unlikely story wins.
import ./fixes { Fix, with_fix }
import ./misreads { Guess, Slip, guesses }
import ./pace { strangeness }
import ./readings { Mark, Reader, Reading, step, trusted_marks }

// A fix for one of a scene's two readings. `from` is the one that it takes to be the earlier.
pub data Proposal { reading: Reading, fix: Fix, from: Mark, to: Mark }

// Two readings that don't fit together, with their neighbors. In a conflict, `suspects` has the id
// of either one that's also at the end of a stretch over the limit.
pub type Scene {
  from: Mark,
  to: Mark,
  readings: List<Reading>,
  pace: F64,
  suspects: List<Int> = [],
}

pub fn Scene.around(readings: [Reading], marks: [Mark], at: Int, pace: F64) -> Scene {
  (from, to) = (marks[at - 1], marks[at])

  // A second reading that agrees says nothing new, so it doesn't count as a neighbor.
  first = marks[..at].last_where(it => it.seen() != from.seen()) else from
  last = marks[at..].first_where(it => it.seen() != to.seen()) else to
  nearby = readings.filter(reading => first.day <= reading.day <= last.day)
  Scene { from, to, readings: nearby, pace }
}

fn Scene.proposal(self, mark: Mark, fix: Fix) -> Proposal {
  reading = @readings.first_where(it => it.id == mark.id) else panic("a mark has a reading")
  Proposal { reading, fix, from: @from, to: @to }
}

fn Scene.best_proposal(self, may_ask: fn(Reading) -> Bool) -> Proposal? {
  var best: Proposal? = none, lowest = 0.0
  for proposal in @possible_proposals() {
    if not may_ask(proposal.reading) or not @resolves(proposal) { continue }
    cost = @cost(proposal)
    if best is none or cost < lowest { (best, lowest) = (proposal, cost) }
  }

  best
}

// The best fix for a conflict. `suspects` has the ids at the ends of all stretches over the limit.
pub fn Scene.resolution(take self, suspects: Set<Int>) -> Proposal {
  @suspects = [@from.id, @to.id].filter(id => suspects.has(id))
  @best_proposal(_ => true) else @proposal(@to, :set_aside)
}

// The best fix for a reading that isn't confirmed, if it explains `margin` more than it assumes.
pub fn Scene.explanation(self, margin: F64) -> Proposal? {
  proposal = try @best_proposal(reading => not reading.is_confirmed)
  if @cost(proposal) + margin < @misfit(@readings) { proposal } else { none }
}

// Suggests setting aside whichever of the two the rest fit better without.
pub fn Scene.worse_reading(self) -> Proposal {
  (earlier, later) = (@proposal(@from, :set_aside), @proposal(@to, :set_aside))
  if @cost(earlier) < @cost(later) { earlier } else { later }
}

fn Scene.possible_proposals(self) -> List<Proposal> {
  var all: List<Proposal> = [@proposal(@to, :set_aside), @proposal(@from, :set_aside)]
  all.push(@proposal(@to, :new_meter))

  // No meter has fewer than four digits.
  if @to.dial < @from.dial and @from.dial >= 1000 { all.push(@proposal(@to, :rollover)) }

  // Of two readings from one day, the owner should choose one rather than rewrite the other.
  if @from.day == @to.day {
    // Nothing says which was taken first, so either could be a new meter's.
    all.push(Proposal { ..@proposal(@from, :new_meter), from: @to, to: @from })
    return all
  }

  for mark in [@to, @from] {
    for guess in @guesses_for(mark) { all.push(@proposal(mark, :correct(guess))) }
  }

  all
}

// An extra digit is most often the tenths, so no other is dropped unless the last can't be. That
// goes for a first digit that's taken for a zero too, which comes to the same number.
fn Scene.guesses_for(self, mark: Mark) -> List<Guess> {
  all = guesses(mark.dial)
  without_tenths = Guess { dial: mark.dial / 10, slip: :extra_digit }
  if is_contradicted(mark.id, with_fix(@readings, mark.id, :correct(without_tenths))) { return all }
  shorter = all.filter(guess => guess.slip == :extra_digit).map(guess => guess.dial)
  all.filter(guess => guess == without_tenths or not shorter.has(guess.dial))
}

fn is_contradicted(id: Int, readings: [Reading]) -> Bool {
  marks = trusted_marks(readings)
  for i in 1..marks.size {
    (from, to) = (marks[i - 1], marks[i])
    if (from.id == id or to.id == id) and step(from, to) == :conflict { return true }
  }

  false
}

fn Scene.after(self, proposal: Proposal) -> List<Reading> {
  with_fix(@readings, proposal.reading.id, proposal.fix)
}

// A fix has to end a conflict if there is one, and mustn't start another.
fn Scene.resolves(self, proposal: Proposal) -> Bool {
  count_conflicts(@after(proposal)) < max(count_conflicts(@readings), 1)
}

fn count_conflicts(readings: [Reading]) -> Int {
  marks = trusted_marks(readings)
  var count = 0
  for i in 1..marks.size {
    if step(marks[i - 1], marks[i]) == :conflict { count += 1 }
  }

  count
}

// The weights below are judgments, and weren't fitted to real readings. They're on the scale of
// `strangeness`, where a month at three times the usual use is about 1, at nine times about 4, and
// at twenty times about 8. A fix wins if the use that it steadies is worth more than its weight.

// Readings that can't both be right are worse than any fix, however unlikely that is.
const conflict_weight = 8.0

// Of two numbers that fit equally well, the one that takes the commoner slip wins. Any digit in
// place of any other can explain almost anything, so that has to fit clearly better.
table slip_weight(slip: Slip) -> F64 {
  :swapped                                   => 0.8
  :off_by_one or :look_alike or :extra_digit => 0.9
  :wrong_digit                               => 1.4
}

// A meter that starts from zero is about as likely as a slip.
const new_meter_weight = 1.0

// One that starts anywhere else would explain any number at all. It weighs more than setting a
// reading aside, so it only wins if the readings after it bear it out.
const second_hand_meter_weight = 5.0

// Setting a reading aside explains nothing, so it weighs far more than any slip. The extra 0.1
// breaks a tie: if either of two could go, it's the owner's, since the utility stands by its own.
table set_aside_weight(reader: Reader) -> F64 {
  :household => 4.0
  :utility   => 4.1
}

// This is taken off for blaming a suspect. It's more than any slip weighs, so that a slip in the
// suspect is preferred to one in its neighbor. But it leaves setting the suspect aside at 1.5 or
// more, so that a slip or a new meter from zero still wins if it fits as well.
const suspect_discount = 2.5

// How badly some readings fit together.
fn Scene.misfit(self, readings: [Reading]) -> F64 {
  strangeness(trusted_marks(readings), @pace) + conflict_weight * F64(count_conflicts(readings))
}

fn Scene.cost(self, proposal: Proposal) -> F64 {
  @misfit(@after(proposal)) + @unlikeliness(proposal) - @suspicion(proposal)
}

// A reading that's too far from one neighbor, and contradicts the other, is likely the wrong one.
fn Scene.suspicion(self, proposal: Proposal) -> F64 {
  is_suspect = @suspects.has(proposal.reading.id) and not proposal.reading.is_confirmed
  if is_suspect and proposal.fix is :correct(_) | :set_aside { suspect_discount } else { 0.0 }
}

// How much a fix asks us to believe.
fn Scene.unlikeliness(self, proposal: Proposal) -> F64 {
  match proposal.fix {
    // Every dial rolls over in time, so that's judged only by the use that it would mean.
    :rollover => 0.0
    :correct(guess) => slip_weight(guess.slip)
    :new_meter if could_have_started_at_zero(proposal.from, proposal.to, @pace) => new_meter_weight
    :new_meter => second_hand_meter_weight
    :set_aside => set_aside_weight(proposal.reading.reader)
  }
}

// It shows no more than twice the usual use since the reading before.
fn could_have_started_at_zero(from: Mark, to: Mark, pace: F64) -> Bool {
  to.dial < from.dial and F64(to.dial) <= 2.0 * pace * F64(to.day - from.day + 1)
}
