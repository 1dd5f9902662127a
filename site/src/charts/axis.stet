// A vertical scale that starts at zero and has round numbers on it.

pub data Axis { step: Int, steps: Int } where step > 0 and steps > 0

// The finest such scale that reaches `highest` in at most five steps.
pub fn Axis.reaching(highest: Int) -> Axis {
  var power = 1
  loop {
    for step in [power, 2 * power, 5 * power] {
      if highest <= step * 5 { return Axis { step, steps: max(highest.ceil_div(step), 1) } }
    }

    power *= 10
  }
}

pub fn Axis.ticks(self) -> List<Int> { List.filled_by(@steps + 1, i => i * @step) }

pub fn Axis.percent(self, value: Int) -> F64 { percent_of(value, @step * @steps) }

// To two places, which is finer than a pixel.
pub fn percent_of(part: Int, whole: Int) -> F64 {
  (10_000.0 * F64(part) / F64(whole)).round() / 100.0
}

expect Axis.reaching(2675).ticks() == [0, 1000, 2000, 3000]
expect Axis.reaching(100).ticks() == [0, 20, 40, 60, 80, 100]
expect Axis.reaching(0).ticks() == [0, 1]
