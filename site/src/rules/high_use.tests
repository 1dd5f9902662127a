// What's asked about stretches of high use, for drawn records.
import ./answering { take_suggestion }
import ./answers { Answers }
import ./bills { Bill }
import ./helpers { Drawn, Gap, Rise, bills_of, drawn_bills }
import ./household { Household }
import ./questions { Question, review }
import ./readings { Reading }

// A stretch's first day and number, and its last.
type Ends = (Int, Int, Int, Int)

// The README's rule, for one meter whose number only rises. It calls none of the rules.
fn over_the_limit(household: Household) -> List<Ends> {
  trusted = household.readings.all.filter(it => it.is_trusted)
  var found = List<Ends>()
  for i in 1..trusted.size {
    (first, from, to, last) = (trusted[0], trusted[i - 1], trusted[i], trusted[trusted.size - 1])
    var other_days = (from.day - first.day) + (last.day - to.day)
    var other_use = (from.dial - first.dial) + (last.dial - to.dial)
    if other_days < 28 and not household.bills.all.is_empty() {
      other_days = household.bills.all.sum(bill => bill.to - bill.from)
      other_use = household.bills.all.sum(bill => bill.units)
    }

    days = to.day - from.day
    if days >= 7 and (to.dial - from.dial) * other_days > 3 * other_use * days {
      found.push((from.day, from.dial, to.day, to.dial))
    }
  }

  found
}

fn ends_of(question: Question) -> Ends {
  (question.from.day, question.from.dial, question.to.day, question.to.dial)
}

fn questions_of(household: Household) -> List<Question> {
  review(household.all_readings().all, household.bills.all, household.answers).questions
}

type Few = Int where 0 <= it <= 6
type Move = say_it_is_right | take_a_correction | switch_trust(Few)
type Moves = List<Move> where it.size >= 1
type FewBills = List<Drawn> where it.size <= 3
type FewReadings = List<(Gap, Rise, Bool)> where 2 <= it.size <= 7

test "whatever has been answered, each stretch over the limit is asked about until it's answered" (
  drawn: FewBills,
  steps: FewReadings,
  moves: Moves,
) {
  var household = Household { ..Household.empty(), bills: bills_of(drawn_bills(drawn)) }
  var day = 0, dial = 41_000, answered = List<Ends>()
  for (gap, rise, is_steady) in steps {
    day += gap
    dial += if is_steady { 10 * gap } else { 3 * rise }
    household.readings.add(Reading { id: 0, day, dial })
  }

  for move in moves {
    first = questions_of(household).first()
    household.change_readings(logbook => match (move, first) {
      (:switch_trust(at), _) => if logbook.all.get(at) is some(it) {
        logbook.set_trust(it.id, not it.is_trusted)
      }
      (:take_a_correction, some(it)) if it.suggestion is :fix(:correct(_)) =>
        take_suggestion(edit logbook, it.reading.id, it.suggestion)
      else => {}
    })

    // A corrected number may contradict a reading that's trusted again, and the model can't say.
    if questions_of(household).any(it => it.is_conflict()) { return }

    if move == :say_it_is_right and first is some(question) {
      household.accept_stretch(question.from, question.to)
      answered.push(ends_of(question))
    }

    asked = questions_of(household).map(it => ends_of(it))
    for stretch in over_the_limit(household) { expect asked.has(stretch) != answered.has(stretch) }
  }
}

// Each pair is a reading's day and number.
fn household_of(readings: [(Int, Int)], bills: [Bill] = []) -> Household {
  var household = Household { ..Household.empty(), bills: bills_of(bills) }
  for (day, dial) in readings { household.readings.add(Reading { id: 0, day, dial }) }
  household
}

// The first day of each stretch that's asked about.
fn asked_from(household: Household) -> List<Int> { questions_of(household).map(it => it.from.day) }

test "the limit is over three times the other days' use, for seven days or more" {
  expect asked_from(household_of([(0, 1000), (28, 1028), (35, 1050)])) == [28]
  expect asked_from(household_of([(0, 1000), (28, 1028), (35, 1049)])) == []
  expect asked_from(household_of([(0, 1000), (28, 1028), (34, 1050)])) == []
}

test "under 28 other days give way to the bills, if there are any" {
  bills = [Bill { from: 0, to: 30, units: 60, charged: 1, is_estimated: true }]
  expect asked_from(household_of([(0, 1000), (28, 1028), (35, 1050)], bills)) == [28]
  expect asked_from(household_of([(0, 1000), (27, 1027), (34, 1049)], bills)) == []
  expect asked_from(household_of([(0, 1000), (27, 1027), (34, 1049)])) == [27]
  expect asked_from(household_of([(0, 1000), (7, 1043)], bills)) == [0]
  expect asked_from(household_of([(0, 1000), (7, 1043)])) == []
  expect asked_from(household_of([(0, 1000), (7, 1000)], [Bill { ..bills[0], units: -5 }])) == []
}

// A quiet year, and then three busy weeks.
fn busy_weeks() -> Household {
  household_of([(0, 1000), (365, 1365), (372, 1400), (379, 1435), (386, 1470)])
}

test "answers about the stretches on either side don't do for the one between" {
  var household = busy_weeks()
  questions = questions_of(household)
  expect questions.map(it => Int(it.from.day)) == [365, 372, 379]
  for at in [0, 2] {
    household.accept_stretch(questions[at].from, questions[at].to)
  }

  expect asked_from(household) == [372]
}

test "an answer in older records stands, where it's clear which stretch it was for" {
  var household = busy_weeks()
  for id in [2, 3] { household.readings.confirm(id) }
  expect asked_from(household) == [372, 379]
  for id in [4, 5] { household.readings.confirm(id) }
  expect asked_from(household) == [372]
}

test "an answer does for a reading that agrees, but not for one that's been edited since" {
  var household = household_of([(0, 1000), (28, 1028), (35, 1050)])
  question = questions_of(household)[0]
  household.accept_stretch(question.from, question.to)
  household.readings.add(Reading { id: 0, day: 28, dial: 1028 })
  expect asked_from(household) == []
  for dial in [1051, 1050] {
    household.readings.amend(Reading { id: question.to.id, day: 35, dial })
    expect asked_from(household) == [28]
  }
}

type Months = Int where 1 <= it <= 8
type Pace = Int where 5 <= it <= 40

// The meter turns steadily, and is read every 30 days until the gate is locked.
test "a reading that's far too high gets the blame, however long it's been since the last" (
  months_read: Months,
  months_locked: Months,
  pace: Pace,
  thousands_too_high: Rise,
) {
  (locked_on, day) = (30 * months_read, 30 * (months_read + months_locked))
  var readings = List.filled_by(months_read + 1, month => {
    Reading { id: month, day: 30 * month, dial: 41_000 + 30 * month * pace, reader: :utility }
  })

  too_high = 2 * pace * (day - locked_on) + 1 + 1000 * thousands_too_high
  readings.push(Reading { id: 20, day, dial: 41_000 + day * pace + too_high })
  if each(false, true) {
    readings.push(Reading {
      id: 21,
      day: day + 30,
      dial: 41_000 + (day + 30) * pace,
      reader: :utility,
    })
  }

  bills = [Bill { from: 0, to: day, units: day * pace, charged: 1, is_estimated: true }]
  expect review(readings, bills, Answers {}).questions.first()?.reading.id == 20
}
