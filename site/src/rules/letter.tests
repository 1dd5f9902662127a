import messages
import ./helpers { Drawn, Gap, Short, drawn_bills, statement_of }
import ./rates { Rate }

with Intl = messages.English {}

// The claims count the bills, and this counts them again in the words. Each drawn bill charged too
// much, so those with no correction are the ones that were left as sent.
test "the bills that the letter counts as checked and names as unchecked come to all of them" (
  drawn: List<Drawn>,
  rate_from: Short,
  read_from: Gap,
) {
  bills = drawn_bills(drawn)
  readings = [
    Reading { id: 0, day: read_from - 1, dial: 0 },
    Reading { id: 1, day: read_from + 9999, dial: 100_000 },
  ]
  found = statement_of(bills, readings, [Rate { from: each(0, rate_from), top_price: 0.10 }])
  if not found.has_result() { return }

  letter = write_letter(Household.empty(), found, 0)
  left = found.lines.filter(line => line.correction() == 0).map(line => month_of(line.bill))
  named = letter.notes.filter(note => note.starts_with("I could not check")).join(" ")
  for month in bills.map(bill => month_of(bill)) {
    expect named.split_text(month).size - 1 == left.count(it => it == month)
  }

  count = if left.is_empty() {
    "{bills.size} bill"
  } else {
    "{bills.size - left.size} of {bills.size} "
  }

  expect letter.opening[0].starts_with("I have checked {count}")
}
