import unicode

// Reads a line back, as NOTES.md tells the operator to.
fn recovered(line: Str) -> List<u8> {
  (plain, some(rest)) = line.cut('\\') else return line.bytes
  (byte, size) = match rest[0] {
    'n' => (u8('\n'), 1)
    'r' => (u8('\r'), 1)
    '\\' => (u8('\\'), 1)
    'x' => (u8(rest[1..3].parse_digits(16) else panic("two hex digits follow")), 3)
    else => panic("there's no other escape")
  }

  concat([plain, [byte], recovered(rest[size..])])
}

fn expect_faithful(bytes: [u8]) {
  line = printable(bytes)
  expect recovered(line) == bytes

  // The sheet's tables would replace or drop a character that isn't safe.
  expect unicode.format_table([["[{line}]"]], []) == "[{line}]\n"
}

test "every byte can be recovered from the sheet" (before: Text, bytes: List<u8>, after: Text) {
  expect_faithful(concat([before, bytes, after]))
}

test "each lone byte and each character can be recovered from the sheet" {
  for byte in 0..256 { expect_faithful([u8(byte)]) }
  for code in 0..0x1_0000 {
    if Char.of(u32(code)) is some(char) { expect_faithful("{char}") }
  }
}
