# Reviews

## 2027-01-09, at b86fed1

I drove the built page in Chromium. I tried settling at the end of a run, partway through one and
after deleting a settled bill; two tabs, Undo, double clicks, full storage, damaged backups, five
browser languages, the print layout and odd pastes. For 350 drawn households with tiers, rate changes
and a settled date, each fair charge matched a separate model. Another 350, with gaps, misreads and
stray marks, raised no error. With 120 bills and 3,650 readings, pasting, loading and settling each
took about two seconds or less.

I found two small bugs, and none in the arithmetic or in settling. The cases use the rate and the
seven bills of the ticket "Leave out the bills that I've already settled", and all dates are in 2026
unless they say otherwise. The three *bare bills* are:

    2026-01-31, 2026-03-02, , E, 100, 10.00
    2026-03-02, 2026-04-01, , E, 100, 10.00
    2026-04-01, 2026-05-01, , A, 650, 205.00

### Bugs

**1. A stale form overrides another tab's edit, if that edit moved the record's first day.**

- *Input:* With the seven bills, open the rate's form in two tabs. In the second, change "In force
  from" to Dec 1, 2025 and tier 1's price to 0.12, and save. The letter asks for $259.00. Now press
  Save in the first.
- *Right answer:* "That was changed in another tab", as when only the price is changed. README says
  that a form won't save over a record that another tab has changed since it opened.
- *What it did:* It saved with no warning. There are now two rates, the new price applies only to
  December, and the letter asks for $300.00 at the old price, with no loose end.
- *Also:* Delete in the stale form says "The rate is deleted.", and deletes nothing. So does Delete
  on January's bill, with "The bill is deleted.", once the other tab has moved its start to Jan 2.

**2. A pasted time of day is taken for the meter's number.**

- *Input:* With the bare bills, paste the readings `2026-01-31, 8 am, 1350` and
  `2026-05-01, 9 am, 2200`.
- *Right answer:* Refuse them, as it does with `8:00 am`. README says that a row is refused if it
  could be misunderstood. Without the times, the letter asks for $140.00.
- *What it did:* It saved trusted readings of 8 and 9, and said "Your readings agree". The letter
  asks for $224.90, on a fair total of $0.10 for 1 kWh. A loose end gives the difference in use, but
  doesn't hold the letter.
- *Also:* `2026-03-10, 418, 300` is read as 418, though README's `2026-03-09,418,300` is refused.
  `2026-03-11 41830, 2026-04-11 42100` adds one reading, with the second as its note.

### For the owner to decide

README names each of these but the first. I saw them all.

- **Estimates can be pasted as readings.** With the bare bills, paste the readings `2026-01-31, 1350`,
  `2026-03-02, 1450 E`, `2026-04-01, 1550 E` and `2026-05-01, 2200 A`. The E becomes a note, and the
  page says "Your bills add up", with no loose end, where you're owed $140.00. The same happens when
  the bills call those very reads estimated. The form for one reading warns against estimates, and
  the one for pasting doesn't.
- **The next reading after settling can charge for settled use again, with no warning.** Paste
  `2026-01-01, 2026-01-31, 1000 A, E, 100, 10` and `2026-01-31, 2026-03-02, , A, 800, 280`, and add
  1,300 on Jan 31. That letter pays for 900 kWh, which takes the meter to 1,900. Settle up to Mar 2,
  paste `2026-03-02, 2026-04-01, , E, 100, 10`, and add 2,000 on Apr 1. Only 100 kWh are unpaid, but
  the next letter offers $45.00 more, for 350 kWh. It takes a last settled read with no number.
- **A catch-up whose estimates are settled gets no letter.** Enter May and June, add 2,800 on Jun 30,
  and the letter offers $40.00 more. Settle up to Jun 30 and paste July. Its $230.00 stands, though
  your readings make it $30.00. Setting the date to the day that a credit came, such as Jun 15 with
  the seven bills, also leaves no letter. A loose end says to check the date.
- **Deleting a settled bill can take the letter away.** With May's opening read empty and the date at
  May 1, delete April. The page then asks for that bill back, and writes no letter.
- **A contradiction in the settled months holds the letter,** as 900 on Jan 15 does with the date at
  May 1, though it has no bearing on May to July.
- **A first actual bill with no opening read is credited for its catch-up.** With the last bare bill
  alone, 1,916 on Apr 1 and 2,200 on May 1, the letter asks for $176.60. Of the use billed, 366 kWh
  go unpaid. A loose end gives the difference, but doesn't hold the letter.
- **Bills that start the day after the last one ends aren't checked** until you change their dates,
  even if their reads match. Each such day counts as a missing bill.
- **One measured day is enough for "Your bills add up".** An estimate of 300 kWh for January, with
  1,000 on Jan 1 and 1,010 on Jan 2, gets that headline. A loose end names the other days.

## 2027-01-09, at 086ddf4

A second review, of what the first left alone: the page's questions, replaced meters and the names
of bills. I drove the built page in Chromium, and took its suggestions for 600 drawn households with
a known answer. I also tried entering the same records in different orders, one read entered twice,
mid-month bills, odd numbers and dates in the forms, the Undo keys, far time zones, a narrow phone, a
48-bill letter in the print layout, and a backup with odd text. 8,400 random clicks and entries
raised no error. Pasting 3,650 readings that raised 2,070 questions took five seconds.

I found four bugs, and none in the arithmetic. The first review's two haven't been fixed. All dates
are in 2026. The rate is from Jan 1: each bill's first 300 kWh at $0.10, and the rest at $0.50. The
*gate bills* are:

    2026-01-01, 2026-01-31, 41000 A, 41300 A, 300, 30.00
    2026-01-31, 2026-03-02, 41300 A, 41600 A, 300, 30.00
    2026-03-02, 2026-04-01, 41600 A, 41700 E, 100, 10.00
    2026-04-01, 2026-05-01, 41700 E, 41800 E, 100, 10.00
    2026-05-01, 2026-05-31, 41800 E, 41900 E, 100, 10.00

The *new-meter bills*, for a meter that was replaced once, on Mar 12 at 45,700, are:

    2026-01-01, 2026-01-31, 45000 A, 45300 A, 300, 30.00
    2026-01-31, 2026-03-02, 45300 A, 45400 E, 100, 10.00
    2026-03-02, 2026-04-01, 45400 E, 200 A, 500, 130.00
    2026-04-01, 2026-05-01, 200 A, 700 E, 500, 130.00
    2026-05-01, 2026-05-31, 700 E, 1200 E, 500, 130.00

### Bugs

**1. A huge misread after months of estimates isn't spotted, and goes into the letter.**

- *Input:* Paste the gate bills. The meter shows 42,500 on May 31. Add that reading with two digits
  swapped, as 45,200.
- *Right answer:* "A misread digit?", with "Change it to 42,500", which makes it $60.00 owed. That's
  what the page asks if January's bill is left out. SPEC.md says that it spots misread digits, and
  README excuses only a small one. This is four times the use of both measured months.
- *What it did:* "Nothing to check", "Your readings agree", and no loose end. The letter offers to
  pay $1,410.00 more. With 52,500 it offers $5,060.00, and with the tenths, 425,004, $191,312.00.
- *Also:* Once the catch-up `2026-05-31, 2026-06-30, 41900 E, 42800 A, 900, 330.00` is pasted, the page
  blames the wrong reading. It says that the bill's 42,800 is probably 48,200, and previews $2,460.00
  owed, where you're due $240.00. With 425,004 it asks "Was the meter replaced?"

**2. One replacement is counted as two, if an earlier reading of the new meter is entered later.**

- *Input:* Paste the readings `2026-02-15 45450` and `2026-05-31 800`, and answer "Yes, it's a new
  meter". Then paste the new-meter bills. The page asks again, about 200 on Apr 1. Give the same answer.
- *Right answer:* One new meter, 600 kWh from Apr 1 to May 31, and a letter that asks for $280.00,
  as when the bills are pasted first. Both answers were true, and SPEC.md says that the use between
  two trusted readings is their difference.
- *What it did:* It says "Your readings agree" and "New meters 2", and the letter has "New meter"
  twice. April and May keep their estimates, as "Left as billed: no readings", and the letter asks
  for $80.00. A loose end says that the meter was replaced in Apr 1 – May 31. Entering the real
  changeover doesn't clear it, and its own form refuses Mar 12. Clearing the mark on 800 by hand gives
  $280.00, but nothing points to that.

**3. A new meter is taken for a rollover, if your reading and the bill's agree on its first number.**

- *Input:* Paste the new-meter bills, and then the readings `2026-02-15 45450`, `2026-04-01 200` and
  `2026-05-31 800`.
- *Right answer:* "Was the meter replaced?", and then $280.00 due, as without your own 200. SPEC.md
  says that the page spots replacements, and a second reading that agrees shouldn't hide one.
- *What it did:* It asks "Did the dial roll over?", for 54,750 kWh in 45 days, and doesn't offer a new
  meter. After "Yes, it rolled over" it says "Your readings agree" and "You were undercharged
  $26,870.00". A loose end gives the difference in use, but doesn't hold the letter.

**4. Two mid-month bills get the same name, so the letter says that it left a bill which it corrected.**

- *Input:* Start the rate on Mar 1, and paste:

      2026-01-15, 2026-02-15, 1000 A, 1300 A, 300, 30.00
      2026-02-15, 2026-03-15, 1300 A, 1600 A, 300, 30.00
      2026-03-15, 2026-04-15, 1600 A, 1700 E, 100, 10.00
      2026-04-15, 2026-05-15, 1700 E, 2200 A, 500, 130.00

- *Right answer:* Names that tell the bills apart. The correction is month by month, and README says
  that the letter names the bills that weren't checked.
- *What it did:* The months are January, March, March and April. The letter says "I could not check
  January 2026 and March 2026, and have left your charges as they are", though its table adds $22.00
  to Mar 15 – Apr 15, which the page calls March 2026 too. The sums are right.
- *Also:* A year of bills from the 16th has two each of March, May, July, October and December. A loose
  end can read "March 2026 and March 2026 disagree", with two buttons that say "Edit March 2026".

### For the owner to decide

README names or allows each of these. I saw them all.

- **For a reading with its tenths, the suggested number often drops another digit.** With the gate
  bills from February on, and 425,004 on May 31, the page says that an extra digit "such as the
  tenths" crept in, and offers 42,004, not 42,500. Taking it gives $10.40 owed in place of $60.00. It
  offered a wrong number for 60 of 100 drawn readings with tenths.
- **A small misread changes the sum with no warning.** With the same bills, 42,600 for 42,500 gives
  $110.00 owed in place of $60.00.
- **A meter that's replaced on a bill's date isn't recognized from the bills.** If one closes on
  `45300 A` and the next opens on `0 A`, a loose end says that they disagree, and the 0 is no reading.
  The next run isn't checked until you enter those two numbers again, as a changeover.
- **The spreadsheet doesn't say that it goes without a read.** Paste
  `2026-01-01, 2026-01-31, , E, 100, 10` and `2026-01-31, 2026-03-02, , A, 500, 130`, add 1,000 on
  Jan 1, 1,450 on Feb 15 and 1,600 on Apr 1, and go on without Mar 2. Its rows say only "Readings",
  and come to $90.00 of credit, with 100 kWh of the use billed left out.
