// Helpers for integers of any size.
import big { Integer }

// The same as `number.sign()`, of which the prover doesn't know enough.
pub fn sign_of(number: Integer) -> Int {
  claim (result < 0) == (number.value() < 0) and (result > 0) == (number.value() > 0)

  number.compare(Integer.from_int(0))
}
