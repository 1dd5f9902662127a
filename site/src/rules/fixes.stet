// The changes to a reading that the page can suggest.
import ./logbook { Logbook }
import ./misreads { Guess }
import ./readings { Reading }

pub type Fix = correct(Guess) | rollover | new_meter | same_meter | set_aside

pub fn fixed(reading: Reading, fix: Fix) -> Reading {
  // A fix changes only what the owner was asked about.
  claim (result.id, result.day) == (reading.id, reading.day)
  claim result.dial == if fix is :correct(guess) { guess.dial } else { reading.dial }
  claim result.is_trusted == (reading.is_trusted and fix != :set_aside)
  claim result.event == reading.event
    or fix == :rollover
    or fix == :new_meter
    or (fix == :same_meter and reading.event == :new_meter)
  claim if fix == :rollover { result.event == :rollover }
  claim if fix == :new_meter { result.event == :new_meter }
  claim if fix == :same_meter and reading.event == :new_meter {
    result == Reading { ..reading, event: :nothing }
  }

  match fix {
    :correct(guess) => Reading {
      ..reading,
      dial: guess.dial,
      first_written: reading.first_written else reading.dial,
      is_confirmed: true,
    }
    :rollover => Reading { ..reading, event: :rollover }
    :new_meter => Reading { ..reading, event: :new_meter }
    :same_meter if reading.event == :new_meter => Reading { ..reading, event: :nothing }
    :same_meter => reading
    :set_aside => Reading { ..reading, is_trusted: false }
  }
}

// Readings that agree share a new meter's mark, so it's only cleared once it's off them all.
pub fn apply_fix(edit logbook: Logbook, id: Int, fix: Fix) {
  asked = logbook.get(id) else return
  for reading in logbook.all.filter(
    it => it.id == id or (fix == :same_meter and it.seen() == asked.seen())
  ) {
    logbook.update(fixed(reading, fix))
  }
}

pub fn with_fix(readings: [Reading], id: Int, fix: Fix) -> List<Reading> {
  readings.map(reading => if reading.id == id { fixed(reading, fix) } else { reading })
}
