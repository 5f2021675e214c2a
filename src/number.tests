import ./shapes

fn parsed(text: Str) -> Number { Number.parse(text) else panic("that's a number") }

test "values are in the order of their numbers, however they're written" {
  // Those in one text are equal.
  rising = [
    "-100000000000000000000.25",
    "-100000000000000000000.2",
    "-10.0 -010",
    "-2.5",
    "-0.05",
    "0 -0 +0 -0.0 000.000",
    "0.05",
    "0.5 0.50 +0.5 00.500",
    "9.5",
    "10 10.0",
    "10.2",
    "100",
    "100000000000000000000.2",
    "100000000000000000000.25",
    "100000000000000000000.3",
  ]
  (left, right) = (each(0..rising.size), each(0..rising.size))
  for one in rising[left].words() {
    for other in rising[right].words() {
      expect parsed(one).is_below(parsed(other)) == (left < right)
    }
  }
}

test "the last of twenty thousand digits counts" {
  digits = "9".repeat(10_000)
  (lower, higher) = (parsed("{digits}.{digits}1"), parsed("{digits}.{digits}2"))
  expect lower.is_below(higher) and not higher.is_below(lower)
}

test "a short text is a number exactly when the console could give it as a value" {
  text = List.filled_by(each(0..=4), _ => each("0", "7", ".", "-", "+", " ", "e")).join("")
  expect (Number.parse(text) is not none) == shapes.parse(`{value}`).fits(text)
}
