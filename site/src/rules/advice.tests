import messages
import ./answers { Answers }
import ./helpers {
  Drawn, DrawnReading, Rise, Short, drawn_bills, drawn_readings, even_part, statement_of,
}
import ./loose_ends { find_loose_ends }
import ./missing_reads { find_missing_reads }
import ./questions { review }
import ./rates { Rate }
import ./readings { Event, Reading, trusted_marks }
import ./timeline { Timeline }

with Intl = messages.English {}

// These sizes keep every date in 1970.
type FewBills = List<Drawn> where it.size <= 12
type FewReadings = List<DrawnReading> where 2 <= it.size <= 8

type Said = own_figure(stops_at_zero: Bool) | a_share

// Every day of the periods, such as "Jan 1 – Jan 31, 1970", that a sentence names.
fn days_in(sentence: Str) -> List<Int> {
  words = sentence.words().list()
  var days = List<Int>()
  for i, word in words {
    if word != "–" { continue }
    for day in day_named(words[i - 2], words[i - 1])..day_named(words[i + 1], words[i + 2]) {
      days.push(day)
    }
  }

  days
}

fn day_named(month: Str, day: Str) -> Int {
  first = [("Jan", 0), ("Feb", 31), ("Mar", 59), ("Apr", 90)].first_where(it => it.0 == month)
  (first else panic("that's no month")).1
    + (day.cut(',').0.to_int() else panic("that's no day"))
    - 1
}

// What a reader takes from the loose ends about each day. A sentence that names no days is about
// those in the first.
fn read_back(texts: [Text]) -> Map<Int, Said> {
  var said = Map<Int, Said>()
  for text in texts {
    sentences = text.split_text(". ")
    for sentence in sentences {
      is_own = sentence.contains("own figure")
      if not is_own and not sentence.contains("what's left") { continue }
      for day in days_in(if sentence.contains("–") { sentence } else { sentences[0] }) {
        expect not said.has(day)
        said[day] = if is_own { :own_figure(text.contains("below zero")) } else { :a_share }
      }
    }
  }

  said
}

test "someone who does as the loose ends say gets the figures in the Used column" (
  drawn: FewBills,
  steps: FewReadings,
  rate_from: Short,
) {
  // Some bills give use back.
  bills = drawn_bills(drawn).map(it => Bill { ..it, units: it.units - 100 })
  readings = drawn_readings(steps).map(it => Reading { ..it, is_trusted: true })
  timeline = Timeline.of(trusted_marks(readings)) else panic("the readings only rise")
  lines = statement_of(bills, readings, [Rate { from: each(0, rate_from), top_price: 0.10 }]).lines
  missing = find_missing_reads(lines, timeline, readings, [])
  ends = find_loose_ends(lines, [], readings, timeline.marks, missing)
  said = read_back(ends.map(end => describe(end, Account {}, Bills())))

  // `sharing` has the position of a bill for each of its days that's waiting for an actual read.
  var used = List.filled(bills.size, 0), left = 0, sharing = List<Int>(), shared_days = 0
  for i, bill in bills {
    for day in bill.from..bill.to {
      expect said.has(day) == (timeline.use_on(day) is none)
      match said.get(day) {
        none => used[i] += timeline.use_on(day) else panic("it's measured")
        some(:own_figure(stops_at_zero)) => {
          figure = if stops_at_zero { max(bill.units, 0) } else { bill.units }
          used[i] += even_part(figure, bill.days(), day - bill.from)
        }
        some(:a_share) => sharing.push(i)
      }
    }

    left += bill.units - used[i]
    if bill.is_estimated { continue }
    for nth, at in sharing { used[at] += even_part(max(left, 0), sharing.size, nth) }
    shared_days += sharing.size
    sharing.clear()
    left = 0
  }

  expect used == lines.map(line => line.units)

  // No day is said to get a share unless it's on a bill of a run.
  expect said.count((_, it) => it == :a_share) == shared_days
}

type FourDigits = Int where 0 <= it <= 9999

// The meter shows 100 units a month, until a last month of 2,000 or more that may turn the dial.
test "a doubt states the use that the total counts between its two readings" (
  start: FourDigits,
  rise: Rise,
) {
  var readings = List<Reading>()
  for month, used in [0, 100, 200, 300, 2300 + rise] {
    dial = (start + used) % 10_000
    event = if dial < (readings.last()?.dial else 0) { Event.rollover } else { :nothing }
    readings.push(Reading { id: month, day: 30 * month, dial, event })
  }

  for question in review(readings, [], Answers {}).questions {
    expect explanation(question, Account {}).starts_with("{(2000 + rise).with_commas()} kWh from")
  }
}
