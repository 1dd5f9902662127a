import ./helpers { bill, bills_of }

test "bills may share a read date, but not a day" {
  february = bill("2026-02-01", "2026-03-01", 0, 0)
  var bills = bills_of([february])
  expect bills.add(bill("2026-01-01", "2026-02-02", 0, 0)) fails Overlap { .. }
  bills.add(bill("2026-01-01", "2026-02-01", 0, 0))
  expect bills.all.map(it => it.days()) == [31, 28]
  bills.remove(february.from)
  expect bills.all.map(it => it.days()) == [31]
}
