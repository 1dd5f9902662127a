import ./helpers { Rise, bill, reading }
import ./readings { Dial, Event }

// Readings that are 30 days apart, with ids that count from 0.
fn monthly(dials: [Dial]) -> List<Reading> {
  List.filled_by(dials.size, i => Reading { id: i, day: 30 * i, dial: dials[i] })
}

fn suggested(readings: [Reading], bills: [Bill] = []) -> List<Text> {
  review(readings, bills, Answers {}).questions.map(question => {
    fix = match question.suggestion {
      :fix(:correct(guess)) => "{guess.slip.name} {guess.dial}"
      :fix(:rollover) => "rollover"
      :fix(:new_meter) => "new meter"
      :fix(:set_aside) => "set aside"
      :same_meter => "same meter"
    }

    "{question.reading.dial}: {fix}"
  })
}

test "misread digits are spotted, whether they made the reading too low or too high" {
  expect suggested(monthly([47_100, 47_700, 43_810, 48_900, 49_500])) == ["43810: swapped 48310"]
  expect suggested(monthly([41_100, 41_700, 72_300, 42_900, 43_500]))
    == ["72300: wrong_digit 42300"]
  expect suggested(monthly([40_100, 40_700, 47_300, 41_900, 42_500])) == ["47300: look_alike 41300"]
  expect suggested(monthly([41_100, 41_700, 43_300, 42_900, 43_500])) == ["43300: off_by_one 42300"]
  expect suggested(monthly([41_100, 41_700, 423_004, 42_900, 43_500]))
    == ["423004: extra_digit 42300"]
}

test "the digit that's dropped is the last, unless that would contradict another reading" {
  expect suggested(monthly([41_000, 41_300, 41_600, 42_000, 425_304]))
    == ["425304: extra_digit 42530"]
  expect suggested(monthly([41_000, 41_300, 41_600, 410_900])) == ["410900: extra_digit 41900"]
  expect suggested(monthly([41_000, 41_300, 491_600, 41_900])) == ["491600: extra_digit 41600"]
}

test "a misread is spotted at either end, where it makes no conflict" {
  latest = monthly([40_100, 40_700, 41_300, 47_900])
  expect suggested(latest) == ["47900: look_alike 41900"]
  expect not review(latest, [], Answers {}).is_preview
  expect suggested(monthly([14_100, 41_700, 42_300, 42_900])) == ["14100: swapped 41100"]
}

test "a reading that the owner has confirmed isn't doubted again" {
  var readings = monthly([40_100, 40_700, 41_300, 47_900])
  for edit each in readings[2..] { each.is_confirmed = true }
  expect suggested(readings) == []
}

test "a rollover is told from a new meter by the use that it would mean" {
  expect suggested(monthly([98_500, 99_100, 99_700, 300, 900])) == ["300: rollover"]
  expect suggested(monthly([88_500, 89_100, 89_700, 300, 900])) == ["300: new meter"]
  expect suggested(monthly([88_500, 89_100, 89_700, 300])) == ["300: new meter"]
  expect suggested(monthly([99_700, 300])) == ["300: rollover"]
}

test "a second-hand meter is spotted, whether it shows more or less than the old one" {
  expect suggested(monthly([1200, 1800, 2400, 56_300, 56_900, 57_500])) == ["56300: new meter"]
  expect suggested(monthly([71_200, 71_800, 72_400, 36_300, 36_900])) == ["36300: new meter"]
}

test "a changeover's two readings are understood in either order" {
  readings = monthly([5000, 5600, 6200]) + [Reading { id: 9, day: 60, dial: 0 }]
  expect suggested(readings) == ["0: new meter"]
  expect suggested(readings.reversed()) == ["0: new meter"]
}

test "a second-hand meter that shows more is spotted on the day of the changeover" {
  readings =
    monthly([1000, 1300, 1600, 56_300, 56_600]) + [Reading { id: 9, day: 60, dial: 56_000 }]
  expect suggested(readings) == ["56000: new meter"]
}

type FiveDigits = Int where 10_000 <= it <= 80_000

test "a changeover's new meter is spotted whatever it shows, if that's far from the old one" (
  old_last: FiveDigits,
  other: FiveDigits,
) {
  new_first = each(0, other)
  if (new_first - old_last).abs() < 5000 { return }
  readings = monthly([old_last - 600, old_last - 300, old_last, new_first + 300, new_first + 600])
    + [Reading { id: 9, day: 60, dial: new_first }]
  expect suggested(readings) == ["{new_first}: new meter"]

  // The question shows the old meter's number first.
  question = review(readings, [], Answers {}).questions[0]
  expect (question.from.dial, question.to.dial) == (old_last, new_first)
}

type Start = Int where 1000 <= it <= 80_000
type Tenths = Int where 0 <= it <= 9
type Rises = List<Rise> where 3 <= it.size <= 6

test "however uneven the use, a shorter number for a reading with its tenths is the true one" (
  start: Start,
  rises: Rises,
  tenths: Tenths,
) {
  dials: List<Dial> = List.filled_by(rises.size + 1, i => start + rises[..i].sum())
  for at, dial in dials {
    var readings = monthly(dials)
    readings[at].dial = 10 * dial + tenths
    for question in review(readings, [], Answers {}).questions {
      :fix(:correct(guess)) = question.suggestion else continue
      if question.reading.id == at and "{guess.dial}".size == "{dial}".size {
        expect guess.dial == dial
      }
    }
  }
}

test "a reading that no slip explains is set aside" {
  expect suggested(monthly([41_100, 41_700, 7777, 42_900, 43_500])) == ["7777: set aside"]
}

test "of two readings from one day, the one that fits worse is set aside" {
  theirs = Reading { id: 9, day: 30, dial: 5990, reader: :utility }
  expect suggested(monthly([5000, 5600, 6200, 6800]) + [theirs]) == ["5990: set aside"]
}

test "winter and a month away raise no questions" {
  expect suggested(monthly([1000, 1300, 1650, 2300, 3400, 4600, 5400, 5800, 6100])) == []
  expect suggested(monthly([1000, 1600, 1610, 2200, 2800, 2800])) == []
  expect suggested([]) == [] and suggested(monthly([5])) == []
}

test "with only two readings, the bills say what's usual" {
  readings = [reading("2026-01-01", 40_700), reading("2026-01-31", 47_300)]
  expect suggested(readings) == []
  expect suggested(readings, bills: [bill("2026-01-01", "2026-03-02", 1200, 0)]).size == 1
}

type FewDays = Int where 0 <= it <= 90

test "taking the first suggestion, again and again, ends every conflict" (
  entries: List<(FewDays, Dial, Event, Bool)>,
) {
  var readings = List<Reading>()
  for (day, dial, event, is_trusted) in entries[..min(entries.size, 7)] {
    readings.push(Reading { id: readings.size, day, dial, event, is_trusted })
  }

  for _ in 0..=3 * readings.size {
    found = review(readings, [], Answers {})
    if not found.is_preview { return }
    expect found.questions[0].is_conflict()
    :fix(fix) = found.questions[0].suggestion else panic("a conflict has a fix")
    readings = with_fix(readings, found.questions[0].reading.id, fix)
  }

  panic("the questions went round in a circle")
}
