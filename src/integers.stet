// Helpers for integers of any size.
import big { Integer }

// The same as `number.sign()`, of which the prover doesn't know enough.
pub fn sign_of(number: Integer) -> Int {
  claim (result < 0) == (number.value() < 0) and (result > 0) == (number.value() > 0)

  number.compare(Integer.from_int(0))
}

pub fn with_commas(number: Integer) -> Text {
  digits = number.abs().decimal()
  var text: Text = if number.negative { "-" } else { "" }
  for at, digit in digits.bytes {
    if at > 0 and (digits.size - at) % 3 == 0 { text.push(',') }
    text.push(digit)
  }

  text
}

expect with_commas(Integer.from_int(-123_456)) == "-123,456"
expect with_commas(Integer.from_int(1_000)) == "1,000"
