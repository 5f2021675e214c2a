// A shape describes one kind of console message, as fixed text with blanks in it, such as
// "LT101 = {value:1} %\r\n". README.md lists the blanks.
import codec

// No blank is longer than this, so a message that has begun is soon either whole or ruled out.
pub const max_blank_bytes = 256

// A token has no digits, which could pass for a reading, and no vowels, so no word passes for one.
pub const token_letters = "BCDFGHJKLMNPQRSTVWXZ"
pub const token_size = 10

type Width = Int where 0 <= it <= max_blank_bytes

type Blank = digits(count: Width?) | number(places: Width?) | word | text | spaces | token

// A field is the one blank whose contents matter: a reply's value, or an alarm's id.
pub type Field = value | id

type Part = fixed(List<u8>) | blank(Blank) | field(Field, Blank)

pub type Shape { parts: List<Part> }

pub type BadShape = unclosed_brace | unknown_blank(Text) | two_fields | bad_byte(Text) | typed_byte

pub fn BadShape.message(self) -> Text {
  match self {
    :unclosed_brace => `a { has no }. Write {{ for a real brace`
    :unknown_blank(name) => "\{{name}} isn't a blank"
    :two_fields => `it has more than one {value} or {id}`
    :bad_byte(name) => "\{{name}} needs exactly two hex digits, as in \{byte:b0}"
    :typed_byte => `a {byte} can't be used in an "ask" or in "enter"`
  }
}

pub fn Shape.empty() -> Shape { Shape { parts: [] } }

// A {byte:b0} becomes part of the fixed text around it, so no rule can tell the two apart. A shape
// that `is_typed` at the console can't have one.
pub fn parse(source: Str, is_typed: Bool = false) -> Shape {
  var parts = List<Part>(), fixed = List<u8>(), rest = source
  loop {
    (before, after) = rest.cut('{')
    fixed.extend(before)
    inside = after else break
    if inside.strip_prefix("\{") is some(more) {
      fixed.push('{')
      rest = more
      continue
    }

    (name, some(more)) = inside.cut('}') else fail BadShape.unclosed_brace
    if name.starts_with("byte") {
      if is_typed { fail BadShape.typed_byte }
      fixed.push(parse_byte(name) else fail BadShape.bad_byte(name))
    } else {
      if not fixed.is_empty() { parts.push(:fixed(replace(edit fixed, []))) }
      parts.push(parse_part(name) else fail BadShape.unknown_blank(name))
    }

    rest = more
  }

  if not fixed.is_empty() { parts.push(:fixed(fixed)) }
  if parts.count(part => part is :field(_, _)) > 1 { fail BadShape.two_fields }
  Shape { parts }
}

fn parse_byte(name: Str) -> u8? {
  [byte] = try codec.from_hex(try name.strip_prefix("byte:")) else return none
  byte
}

fn parse_part(name: Str) -> Part? {
  match name.cut(':') {
    ("value", none) => :field(:value, :number(none))
    ("value", some(places)) => :field(:value, :number(try parse_width(places)))
    ("id", none) => :field(:id, :word)
    ("id", some(kind)) => :field(:id, try parse_blank(kind))
    else => :blank(try parse_blank(name))
  }
}

fn parse_blank(name: Str) -> Blank? {
  match name.cut(':') {
    ("digits", none) => :digits(none)
    ("digits", some(count)) if parse_width(count) is some(width) and width > 0 => :digits(width)
    ("number", none) => :number(none)
    ("number", some(places)) => :number(try parse_width(places))
    ("word", none) => :word
    ("text", none) => :text
    ("spaces", none) => :spaces
    ("token", none) => :token
    else => none
  }
}

fn parse_width(digits: Str) -> Width? { Width.of(try digits.parse_digits(10)) }

// One way for a shape to fit: where it ends, and what its field holds, if it has one.
pub data Match { end: Size, field: List<u8> = [] }

// `is_open` means that the text ran out while the shape could still go on.
pub data Fit { matches: List<Match>, is_open: Bool }

// Finds every way that the shape fits the text from `start` on. It never prefers one, as a regular
// expression would, since a second way is just what the callers have to know about.
pub fn Shape.fit(self, text: [u8], start: Size) -> Fit {
  require start <= text.size

  var matches: List<Match> = [Match { end: start }], is_open = false
  for part in @parts {
    var next = Set<Match>()
    for so_far in matches {
      rest = text[so_far.end..]
      reach = part.reach(rest)
      if reach.is_open { is_open = true }
      for size in reach.sizes {
        field = if part is :field(_, _) { copy rest[..size] } else { copy so_far.field }
        next.add(Match { end: so_far.end + size, field })
      }
    }

    matches = next.keys()
    if matches.is_empty() { break }
  }

  Fit { matches, is_open }
}

// The sizes that one part can have at the front of a text, and whether it could run past its end.
data Reach { sizes: List<Size> = [], is_open: Bool = false }

fn Part.reach(self, text: [u8]) -> Reach {
  match self {
    :fixed(bytes) if text.starts_with(bytes) => Reach { sizes: [bytes.size] }
    :fixed(bytes) => Reach { is_open: bytes.starts_with(text) }
    :blank(blank) | :field(_, blank) => blank.reach(text)
  }
}

fn Blank.reach(self, text: [u8]) -> Reach {
  var sizes = List<Size>()
  for size in 0..=min(text.size, max_blank_bytes) {
    match @progress(text[..size]) {
      :wrong => return Reach { sizes }
      :short => {}
      :enough => sizes.push(size)
      :full => return Reach { sizes: sizes + [size] }
    }
  }

  Reach { sizes, is_open: text.size < max_blank_bytes }
}

// How some bytes fill a blank. After `enough` there may be more, and after `full` there can't be.
type Progress = wrong | short | enough | full

// The bytes before the last are known not to be wrong.
fn Blank.progress(self, bytes: [u8]) -> Progress {
  last = bytes.last() else return if self is :spaces { :enough } else { :short }
  match self {
    :digits(some(count)) if last.is_digit() => if bytes.size == count { :full } else { :short }
    :digits(none) if last.is_digit() => :enough
    :number(places) => number_progress(bytes, places)
    :word if last.is_digit() or last.is_letter() or last is '_' | '-' | '.' => :enough
    :text if last is not '\r' | '\n' => :enough
    :spaces if last == ' ' => :enough
    :token if token_letters.bytes.has(last) => if bytes.size == token_size { :full } else { :short }
    else => :wrong
  }
}

fn number_progress(bytes: [u8], places: Width?) -> Progress {
  unsigned = bytes.strip_prefix("-") else bytes.strip_prefix("+") else bytes
  (whole, after_point) = unsigned.cut('.')
  if not whole.all(byte => byte.is_digit()) { return :wrong }
  fraction = after_point else {
    return if whole.is_empty() or (places is some(count) and count > 0) { :short } else { :enough }
  }

  if whole.is_empty() or places == 0 or not fraction.all(byte => byte.is_digit()) { return :wrong }
  if places is some(count) {
    return if fraction.size == count { :full } else { :short }
  }

  if fraction.is_empty() { :short } else { :enough }
}

// Whether the text is all of a message of this shape, or the start of one.
pub fn Shape.may_begin_with(self, text: [u8]) -> Bool {
  fit = @fit(text, 0)
  fit.is_open or fit.matches.any(way => way.end == text.size)
}

pub fn Shape.field(self) -> Field? {
  for part in @parts {
    if part is :field(field, _) { return field }
  }

  none
}

// Whether it has a field with no fixed text before it.
pub fn Shape.begins_with_field(self) -> Bool {
  @parts.first_where(part => part is not :blank(_)) is some(:field(_, _))
}

pub fn Shape.has_token(self) -> Bool { @parts.has(:blank(:token)) }

fn Part.is_free_text(self) -> Bool { self is :blank(:text) | :field(_, :text) }

pub fn Shape.has_free_text(self) -> Bool { @parts.any(part => part.is_free_text()) }

// Whether the shape fits the whole text with that byte in its free text. Only there could the byte
// be swapped for some other control character.
pub fn Shape.has_free_text_at(self, text: [u8], at: Size) -> Bool {
  if not @has_free_text() { return false }
  var changed = copy text
  changed[at] = if text[at] == 0 { 1 } else { 0 }
  @fits(changed)
}

pub fn Shape.has_free_text_at_an_end(self) -> Bool {
  @parts.first_items(1).any(part => part.is_free_text())
    or @parts.last_items(1).any(part => part.is_free_text())
}

// How much of the shape is fixed text. A shape with more says more about a message that it fits.
pub fn Shape.fixed_size(self) -> Int {
  @parts.sum(part => if part is :fixed(bytes) { bytes.size } else { 0 })
}

pub fn Shape.fixed_ending(self) -> List<u8>? {
  if @parts.last() is some(:fixed(bytes)) { copy bytes } else { none }
}

// Makes the shape fit only this token, where it would have fitted any.
pub fn Shape.with_token(self, token: [u8]) -> Shape {
  Shape {
    parts: @parts.map(part => if part is :blank(:token) { Part.fixed(token) } else { copy part }),
  }
}

// The only text that the shape fits, or none if it has a blank.
pub fn Shape.only_text(self) -> List<u8>? {
  var text = List<u8>()
  for part in @parts {
    :fixed(bytes) = part else return none
    text.extend(bytes)
  }

  text
}

pub fn Shape.fits(self, text: [u8]) -> Bool { not @fields_in(text).is_empty() }

// What the field holds, in each way that the shape fits the whole text.
pub fn Shape.fields_in(self, text: [u8]) -> List<List<u8>> {
  @fit(text, 0).matches.filter(way => way.end == text.size).map(way => copy way.field)
}

// Where the longest message of this shape that begins at `start` ends.
pub fn Shape.longest_end(self, text: [u8], start: Size) -> Size? {
  @fit(text, start).matches.map(way => way.end).max()
}

// The same for several shapes. An empty match, as of a console's missing echo, doesn't count.
pub fn longest_end_of_any(known: [Shape], text: [u8], start: Size) -> Size? {
  known.filter_map(shape => shape.longest_end(text, start)).filter(end => end > start).max()
}
