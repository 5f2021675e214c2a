// The exact number that a value stands for. A value may have more digits than a float or a Decimal.
import big { Integer, Nat }

// So -1.50 is -150 over 100.
pub data Number { numerator: Integer, denominator: Integer }

// Reads an optional sign and some digits, which a point and more digits may follow.
pub fn Number.parse(text: Str) -> Number? {
  unsigned = text.strip_prefix("-") else text.strip_prefix("+") else text
  (whole, after_point) = unsigned.cut('.')
  if whole == "" or after_point == "" { return none }

  fraction = after_point else ""
  digits = try Nat.parse_decimal(whole + fraction, max_digits: text.size)
  Number {
    numerator: Integer.from_sign_and_magnitude(text.starts_with("-"), digits),
    denominator: Integer.from_int(10).pow(fraction.size),
  }
}

pub fn Number.is_below(self, other: Number) -> Bool {
  @numerator.mul(other.denominator).compare(other.numerator.mul(@denominator)) < 0
}
