// What the owner has answered with "It's right as it is". An answer goes by dates and numbers, so
// it also does for a second reading that agrees.
import ./readings { Mark, Reading, Seen }

// An answer knows its stretch by the readings at its two ends.
pub data StretchEnds { from: Seen, to: Seen }

pub data Answers {
  stretches: List<StretchEnds> = [],
  // The readings that keep their mark, though they could be from the new meter before.
  new_meters: List<Seen> = [],
}

// Whether she has accepted the stretch that ends at a mark. It isn't enough that both its readings
// are confirmed, since that may have been for the stretches on either side.
pub fn Answers.accepts_stretch(self, marks: [Mark], at: Int, readings: [Reading]) -> Bool {
  (from, to) = (marks[at - 1].seen(), marks[at].seen())
  if @stretches.has(StretchEnds { from, to }) {
    // A reading that has been edited since is no longer confirmed.
    return confirmed(from, readings) is not none and confirmed(to, readings) is not none
  }

  // Older records list no stretches, so they count where no other one explains both readings.
  @is_from_older_answer(marks.get(at - 1), readings)
    and @is_from_older_answer(marks.get(at), readings)
    and not (@is_from_older_answer(marks.get(at - 2), readings)
      and @is_from_older_answer(marks.get(at + 1), readings))
}

fn confirmed(seen: Seen, readings: [Reading]) -> Reading? {
  readings.first_where(it => it.is_confirmed and it.seen() == seen)
}

// Whether a reading is confirmed, but not by a correction or by any of these answers.
fn Answers.is_from_older_answer(self, mark: Mark?, readings: [Reading]) -> Bool {
  end = mark.map(it => it.seen()) else return false
  confirmed(end, readings) is some(reading)
    and reading.first_written is none
    and not @stretches.any(it => it.from == end or it.to == end)
}
