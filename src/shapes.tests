// Lists each way that a shape fits the front of a text as "end:field", and "..." if it may go on.
fn fits(source: Str, text: Str) -> Text {
  fit = parse(source).fit(text, 0)
  var ways = fit.matches.map(way => "{way.end}:{way.field.utf8_lossy()}")
  if fit.is_open { ways.push("...") }
  ways.join(" ")
}

test "fixed text fits, may go on, or doesn't fit" {
  expect fits("OK\n", "OK\n> ") == "3:"
  expect fits("OK\n", "OK") == "..."
  expect fits("OK\n", "OX") == ""
  expect fits(`{{a}`, `{a}`) == "3:"
}

test "a value is a plain decimal number" {
  expect fits(`={value};`, "=-0.25;") == "7:-0.25"
  expect fits(`={value};`, "=+7;") == "4:+7"
  expect fits(`={value};`, "=4.") == "..."
  expect fits(`={value};`, each("=;", "=-;", "=4.;", "=.5;", "=1.2.3;", "=1-2;", "=1 2;")) == ""
}

test "a value may have a fixed number of places" {
  expect fits(`={value:2};`, "=0.25;") == "6:0.25"
  expect fits(`={value:2};`, each("=25;", "=0.2;", "=0.251;")) == ""
  expect fits(`={value:0};`, "=25;") == "4:25"
  expect fits(`={value:0};`, "=25.") == ""
}

test "a shape that ends in digits fits in several ways, unless it says how many" {
  expect fits(`!{id:digits}`, "!172") == "2:1 3:17 4:172 ..."
  expect fits(`!{id:digits:2}`, "!172") == "3:17"
}

test "text stops at the end of its line, and at the size limit" {
  expect fits(`<{text}>`, "<a>b>\n>") == "3: 5:"
  expect fits(`<{text}>`, "<" + "a".repeat(256) + ">") == "258:"
  expect fits(`<{text}>`, "<" + "a".repeat(257) + ">") == ""
}

test "each blank takes just the bytes that README.md says" {
  digits = "0123456789"
  letters = "ABCDEFGHIJKLMNOPQRSTUVWXYZ"
  expect bytes_that_fill(`{digits}`) == digits and bytes_that_fill(`{value}`) == digits
  expect bytes_that_fill(each(`{word}`, `{id}`)) == "-.{digits}{letters}_{letters.lower_ascii()}"
  expect bytes_that_fill(`{spaces}`) == " "
  expect bytes_that_fill(`{token}`)
    == letters.bytes.filter(letter => not "AEIOUY".bytes.has(letter))

  free = bytes_that_fill(`{text}`)
  expect free.size == 254 and not free.has('\r') and not free.has('\n')
}

fn bytes_that_fill(source: Str) -> List<u8> {
  all = List.filled_by(256, byte => u8(byte))
  all.filter(byte => not parse(source).fields_in(List.filled(10, byte)).is_empty())
}

test "a shape that makes no sense is refused" {
  expect parse(`{value`) fails BadShape.unclosed_brace
  expect parse(`{value} {id}`) fails BadShape.two_fields
  expect parse(
    each(`{valve}`, `{digits:0}`, `{value:x}`, `{word:3}`, `{digits:257}`)
  ) fails BadShape.unknown_blank(_)
}

test "a named byte fits just that byte, in either case" {
  for byte in 0..256 {
    hex = byte.hex(2)
    for digits in [hex.lower_ascii(), hex.upper_ascii()] {
      shape = parse("\{byte:{digits}}")
      for other in 0..256 { expect shape.fits([u8(other)]) == (other == byte) }
    }
  }
}

test "a named brace begins no blank, and a doubled one names no byte" {
  expect parse(`{byte:7b}value}`).only_text() == `{value}`
  expect parse(`{{byte:b0}`).only_text() == `{byte:b0}`
}

test "a byte needs exactly two hex digits" {
  rest = each(
    "",
    ":",
    ":b",
    ":b00",
    ":00b0",
    ":g0",
    ":+b",
    ":-1",
    ": b0",
    ":b0 ",
    ":b0:1",
    ":0xb0",
    ":°",
    "b0",
    "s:b0",
  )
  expect parse("\{byte{rest}}") fails BadShape.bad_byte(_)
  expect parse(each(`{id:byte:b0}`, `{value:byte:30}`)) fails BadShape.unknown_blank(_)
}

// A model of the blanks, from README.md's table. It judges a whole string at once.
table Sample | source: Str {
  digits     | `{digits}`
  two_digits | `{digits:2}`
  number     | `{number}`
  tenths     | `{number:1}`
  word       | `{word}`
  text       | `{text}`
  spaces     | `{spaces}`
  point      | "."
}

fn are_digits(text: Str) -> Bool { text.size > 0 and text.bytes.all(b => '0' <= b <= '9') }

fn Sample.allows(self, text: Str) -> Bool {
  pieces = text.trim_prefix("-").split('.').list()
  is_number = pieces.size <= 2 and pieces.all(piece => are_digits(piece))
  match self {
    :digits => are_digits(text)
    :two_digits => are_digits(text) and text.size == 2
    :number => is_number
    :tenths => is_number and pieces.size == 2 and pieces[1].size == 1
    :word => text.size > 0 and not text.has(' ') and not text.has('\n')
    :text => text.size > 0 and not text.has('\n')
    :spaces => text == " ".repeat(text.size)
    :point => text == "."
  }
}

fn strings_up_to(size: Size) -> List<Text> {
  var all: List<Text> = [""]
  if size == 0 { return all }
  for tail in strings_up_to(size - 1) {
    for head in ["7", ".", "-", "a", " ", "\n"] { all.push("{head}{tail}") }
  }

  all
}

test "any two blanks fit just the strings that the model allows, and stay open on the way" {
  (first, second) = (each(Sample.all), each(Sample.all))
  shape = parse("{first.source}{second.source}")
  for text in strings_up_to(4) {
    var is_allowed = false
    for at in 0..=text.size {
      if first.allows(text[..at]) and second.allows(text[at..]) { is_allowed = true }
    }

    expect shape.fit(text, 0).matches.any(way => way.end == text.size) == is_allowed
    if is_allowed {
      for size in 0..text.size { expect shape.fit(text[..size], 0).is_open }
    }
  }
}

test "a value holds just its own bytes, in each way that it fits between two blanks" {
  (before, after) = (each(Sample.all), each(Sample.all))
  shape = parse("{before.source}\{value}{after.source}")
  for middle in strings_up_to(3) {
    text = "1{middle}23"
    var values = Set<List<u8>>()
    for start in 0..text.size {
      for end in start..=text.size {
        if before.allows(text[..start])
            and Sample.number.allows(text[start..end])
            and after.allows(text[end..]) {
          values.add(text[start..end].bytes)
        }
      }
    }

    expect shape.fields_in(text).sorted() == values.keys().sorted()
  }
}
