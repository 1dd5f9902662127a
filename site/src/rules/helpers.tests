// Short ways to write the data for a test.
import ./days { on }
import ./readings { Dial, Event, Reading }

// The day is also the id, unless a test needs two readings on one day.
pub fn reading(date: Str, dial: Dial, event: Event = :nothing) -> Reading {
  Reading { id: on(date), day: on(date), dial, event }
}
