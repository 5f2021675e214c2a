// The exact number that a value stands for. A value may have more digits than a float or a Decimal.
import big { Integer, Nat }

// So -1.50 is -150 over 100.
pub data Number { numerator: Integer, denominator: Integer }

pub spec fn is_number(text: [u8]) -> Bool {
  text.last() is some('0'..='9') and every at, byte in text {
    match byte {
      '+' | '-' => at == 0
      '.' => text.get(at - 1) is some('0'..='9') and text.find('.') == at
      else => byte is '0'..='9'
    }
  }
}

pub spec fn numerator_of(text: [u8]) -> Int {
  digits = value_of_digits(text.filter(byte => byte is '0'..='9'), 10)
  if text.first() == '-' { -digits } else { digits }
}

pub spec fn denominator_of(text: [u8]) -> Int {
  claim result > 0

  if text.find('.') is some(point) { big.power(10, text.size - point - 1) } else { 1 }
}

pub spec fn is_less(one: [u8], other: [u8]) -> Bool {
  numerator_of(one) * denominator_of(other) < numerator_of(other) * denominator_of(one)
}

pub spec fn Number.is_written_as(self, text: [u8]) -> Bool {
  @numerator.value() == numerator_of(text) and @denominator.value() == denominator_of(text)
}

// Reads an optional sign and some digits, which a point and more digits may follow.
pub fn Number.parse(text: Str) -> Number? {
  claim (result is not none) == is_number(text)
  claim if result is some(number) { number.is_written_as(text) }

  unsigned = text.strip_prefix("-") else text.strip_prefix("+") else text
  (whole, after_point) = unsigned.cut('.')
  if whole == "" or after_point == "" { return none }

  fraction = after_point else ""
  digits = try Nat.parse_decimal(whole + fraction, max_digits: text.size)

  // Leaving out the sign and the point leaves just the digits.
  prove text.bytes.filter(byte => byte is '0'..='9') == whole.bytes + fraction.bytes by {
    sign = text.bytes[..text.size - unsigned.size]
    point = unsigned.bytes[whole.size..unsigned.size - fraction.size]
    prove text.bytes == sign + whole.bytes + point + fraction.bytes
    filter_none(sign, byte => byte is '0'..='9')
    filter_all(whole.bytes, byte => byte is '0'..='9')
    filter_none(point, byte => byte is '0'..='9')
    filter_all(fraction.bytes, byte => byte is '0'..='9')
  }

  Number {
    numerator: Integer.from_sign_and_magnitude(text.starts_with("-"), digits),
    denominator: Integer.from_int(10).pow(fraction.size),
  }
}

pub fn Number.is_below(self, other: Number) -> Bool {
  @numerator.mul(other.denominator).compare(other.numerator.mul(@denominator)) < 0
}
