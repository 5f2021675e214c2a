// Writes console bytes as one line that's safe for a terminal, and from which every byte can be
// recovered.
pub fn printable(bytes: [u8]) -> Text {
  var line = "", at = 0
  while at < bytes.size {
    if bytes.decode_char(at) is some((char, size)) and is_shown_as_it_is(char) {
      line.push_char(char)
      at += size
    } else {
      line.add(escaped(bytes[at]))
      at += 1
    }
  }

  line
}

fn is_shown_as_it_is(char: Char) -> Bool {
  Int(char) >= ' ' and char != '\\' and not char.is_unsafe_to_print()
}

fn escaped(byte: u8) -> Text {
  match byte {
    '\\' => `\\`
    '\n' => `\n`
    '\r' => `\r`
    else => "\\x{Int(byte).hex(2)}"
  }
}

expect printable("4 °C\r\n") == `4 °C\r\n`
expect printable([0x1b, '[', 0xff, 0x7f, '\t', '\\', 'n']) == `\x1b[\xff\x7f\x09\\n`
