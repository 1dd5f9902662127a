// The changes to one reading that the page can suggest.
import ./misreads { Guess }
import ./readings { Reading }

pub type Fix = correct(Guess) | rollover | new_meter | set_aside

pub fn fixed(reading: Reading, fix: Fix) -> Reading {
  // A fix changes only what the owner was asked about.
  claim (result.id, result.day) == (reading.id, reading.day)
  claim result.dial == if fix is :correct(guess) { guess.dial } else { reading.dial }
  claim result.is_trusted == (reading.is_trusted and fix != :set_aside)
  claim result.event == reading.event or fix == :rollover or fix == :new_meter
  claim if fix == :rollover { result.event == :rollover }
  claim if fix == :new_meter { result.event == :new_meter }

  match fix {
    :correct(guess) => Reading {
      ..reading,
      dial: guess.dial,
      first_written: reading.first_written else reading.dial,
      is_confirmed: true,
    }
    :rollover => Reading { ..reading, event: :rollover }
    :new_meter => Reading { ..reading, event: :new_meter }
    :set_aside => Reading { ..reading, is_trusted: false }
  }
}

pub fn with_fix(readings: [Reading], id: Int, fix: Fix) -> List<Reading> {
  readings.map(reading => if reading.id == id { fixed(reading, fix) } else { reading })
}
