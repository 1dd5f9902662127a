# Reviews

## 2027-01-09, at b86fed1

I drove the built page in Chromium. I tried settling at the end of a run, partway through one and
after deleting a settled bill; two tabs, Undo, double clicks, full storage, damaged backups, five
browser languages, the print layout and odd pastes. For 350 drawn households with tiers, rate changes
and a settled date, each fair charge matched a separate model. Another 350, with gaps, misreads and
stray marks, raised no error. With 120 bills and 3,650 readings, pasting, loading and settling each
took about two seconds or less.

I found two small bugs, and none in the arithmetic or in settling. The cases use the rate and the
seven bills of the ticket "Leave out the bills that I've already settled", and all dates are in 2026
unless they say otherwise. The three *bare bills* are:

    2026-01-31, 2026-03-02, , E, 100, 10.00
    2026-03-02, 2026-04-01, , E, 100, 10.00
    2026-04-01, 2026-05-01, , A, 650, 205.00

### Bugs

**1. A stale form overrides another tab's edit, if that edit moved the record's first day.**

- *Input:* With the seven bills, open the rate's form in two tabs. In the second, change "In force
  from" to Dec 1, 2025 and tier 1's price to 0.12, and save. The letter asks for $259.00. Now press
  Save in the first.
- *Right answer:* "That was changed in another tab", as when only the price is changed. README says
  that a form won't save over a record that another tab has changed since it opened.
- *What it did:* It saved with no warning. There are now two rates, the new price applies only to
  December, and the letter asks for $300.00 at the old price, with no loose end.
- *Also:* Delete in the stale form says "The rate is deleted.", and deletes nothing. So does Delete
  on January's bill, with "The bill is deleted.", once the other tab has moved its start to Jan 2.

**2. A pasted time of day is taken for the meter's number.**

- *Input:* With the bare bills, paste the readings `2026-01-31, 8 am, 1350` and
  `2026-05-01, 9 am, 2200`.
- *Right answer:* Refuse them, as it does with `8:00 am`. README says that a row is refused if it
  could be misunderstood. Without the times, the letter asks for $140.00.
- *What it did:* It saved trusted readings of 8 and 9, and said "Your readings agree". The letter
  asks for $224.90, on a fair total of $0.10 for 1 kWh. A loose end gives the difference in use, but
  doesn't hold the letter.
- *Also:* `2026-03-10, 418, 300` is read as 418, though README's `2026-03-09,418,300` is refused.
  `2026-03-11 41830, 2026-04-11 42100` adds one reading, with the second as its note.

### For the owner to decide

README names each of these but the first. I saw them all.

- **Estimates can be pasted as readings.** With the bare bills, paste the readings `2026-01-31, 1350`,
  `2026-03-02, 1450 E`, `2026-04-01, 1550 E` and `2026-05-01, 2200 A`. The E becomes a note, and the
  page says "Your bills add up", with no loose end, where you're owed $140.00. The same happens when
  the bills call those very reads estimated. The form for one reading warns against estimates, and
  the one for pasting doesn't.
- **The next reading after settling can charge for settled use again, with no warning.** Paste
  `2026-01-01, 2026-01-31, 1000 A, E, 100, 10` and `2026-01-31, 2026-03-02, , A, 800, 280`, and add
  1,300 on Jan 31. That letter pays for 900 kWh, which takes the meter to 1,900. Settle up to Mar 2,
  paste `2026-03-02, 2026-04-01, , E, 100, 10`, and add 2,000 on Apr 1. Only 100 kWh are unpaid, but
  the next letter offers $45.00 more, for 350 kWh. It takes a last settled read with no number.
- **A catch-up whose estimates are settled gets no letter.** Enter May and June, add 2,800 on Jun 30,
  and the letter offers $40.00 more. Settle up to Jun 30 and paste July. Its $230.00 stands, though
  your readings make it $30.00. Setting the date to the day that a credit came, such as Jun 15 with
  the seven bills, also leaves no letter. A loose end says to check the date.
- **Deleting a settled bill can take the letter away.** With May's opening read empty and the date at
  May 1, delete April. The page then asks for that bill back, and writes no letter.
- **A contradiction in the settled months holds the letter,** as 900 on Jan 15 does with the date at
  May 1, though it has no bearing on May to July.
- **A first actual bill with no opening read is credited for its catch-up.** With the last bare bill
  alone, 1,916 on Apr 1 and 2,200 on May 1, the letter asks for $176.60. Of the use billed, 366 kWh
  go unpaid. A loose end gives the difference, but doesn't hold the letter.
- **Bills that start the day after the last one ends aren't checked** until you change their dates,
  even if their reads match. Each such day counts as a missing bill.
- **One measured day is enough for "Your bills add up".** An estimate of 300 kWh for January, with
  1,000 on Jan 1 and 1,010 on Jan 2, gets that headline. A loose end names the other days.
