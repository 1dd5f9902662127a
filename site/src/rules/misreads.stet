// The numbers that a misread dial might really have shown.
import ./readings { Dial }

pub type Slip = swapped | off_by_one | look_alike | extra_digit | wrong_digit

pub data Guess { dial: Dial, slip: Slip }

// The likeliest way to write one digit in place of another.
fn slip_between(a: Int, b: Int) -> Slip {
  match (min(a, b), max(a, b)) {
    (1, 7) | (3, 8) | (6, 8) | (0, 8) | (0, 6) | (4, 9) => :look_alike
    (0, 9) => :off_by_one
    else => if (a - b).abs() == 1 { :off_by_one } else { :wrong_digit }
  }
}

// Every number that's one slip away from `dial`. Leading zeros are taken to be right, since a meter
// that shows them is more likely new than misread.
pub fn guesses(dial: Dial) -> List<Guess> {
  width = "{dial}".size
  var found = List<Guess>()
  for position in 0..width {
    place = 10.pow(position)
    (digit, left) = (dial / place % 10, dial / place / 10 % 10)
    for other in 0..10 {
      add(edit found, dial + (other - digit) * place, slip_between(digit, other))
    }

    if position + 1 < width { add(edit found, dial + (digit - left) * place * 9, :swapped) }
    add(edit found, dial / place / 10 * place + dial % place, :extra_digit)
  }

  found.filter(guess => guess.dial != dial)
}

fn add(edit found: List<Guess>, number: Int, slip: Slip) {
  if Dial.of(number) is some(dial) { found.push(Guess { dial, slip }) }
}

fn dials(slip: Slip, dial: Dial) -> List<Dial> {
  guesses(dial).filter(guess => guess.slip == slip).map(guess => guess.dial)
}

expect dials(:swapped, 4817) == [4871, 4187, 8417]
expect dials(:extra_digit, 4817) == [481, 487, 417, 817]
expect dials(:look_alike, 17) == [11, 77]
expect dials(:off_by_one, 9) == [0, 8]
