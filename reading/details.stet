// Recognizes the details that vary from one notice to the next but aren't returned. Since nobody
// sees what these take, none of them may take an ordinary word.

part fitting

import ./people
import ./tokens { Token }
import ./values

// A message, with the names of people and places that it's allowed to mention.
pub type Message {
  pub readonly tokens: List<Token>,
  // A space shows that the last word wasn't cut short. A line break may have been added later.
  pub readonly ends_with_space: Bool,
  internal readonly names: List<Name>,
}

// The first byte lets a search of many names pass over most of them without loading their tokens.
internal type Name { internal readonly tokens: List<Token>, first_byte: u8? }
  claim @first_byte == first_byte_of(@tokens)

fn Name.new(text: Str) -> Name {
  claim result.tokens == tokens.split(text)

  split = tokens.split(text)
  Name { first_byte: first_byte_of(split), tokens: split }
}

fn first_byte_of(run: [Token]) -> u8? { run.first()?.key.get(0) }

pub fn Message.new(text: Str, names: [Text]) -> Message {
  claim tokens.are_tokens_of(result.tokens, text)
  claim result.ends_with_space == (text.bytes.last() == ' ')
  claim result.names.size == names.size
  claim every at, name in names { result.names[at].tokens == tokens.split(name) }

  Message {
    tokens: tokens.split(text),
    ends_with_space: text.ends_with(" "),
    names: names.map(name => Name.new(name)),
  }
}

pub type Detail =
  | name
  // A name, which may be masked, cut to initials or written surname first.
  | person
  | date
  | time
  | number
  // A word of exactly this many letters and digits. If any length would do, a missing space could
  // hide a word, as in "7F3Anot".
  | code(Size)

// Returns each place where such a detail could end, if it begins at the token `start`.
pub fn Message.ends_of(self, detail: Detail, start: Size) -> List<Size> {
  claim every end: Size { result.has(end) == @fits(detail, start, end) }

  // A sum such as "25.00" is never lost in a date, whatever shapes a date may have.
  claim if detail == :date {
    every end in result {
      every token in @tokens[start..end] { not has_decimals(token) }
    }
  }

  if start >= @tokens.size { return [] }
  rest = @tokens[start..]
  lengths: List<Size> = match detail {
    :name => {
      first_byte = first_byte_of(rest)
      @names
        .filter(name => name.first_byte == first_byte and starts_with_name(rest, name.tokens))
        .map(name => name.tokens.size)
    }
    :person => return @names.flat_map(name => people.ends_of(@tokens, start, name.tokens))
    :date => lengths_with_shape(rest, date_shapes)
    :time => lengths_with_shape(rest, time_shapes)
    :number => if rest[0].kind == :number { [1] } else { [] }
    :code(size) => {
      if code_at(@tokens, start) is some(code) and code.size == size {
        [code.token_count]
      } else {
        []
      }
    }
  }

  prove every end in start + 1..=@tokens.size {
    @fits(detail, start, end) == lengths.has(end - start)
  }

  lengths.map(length => start + length)
}

// Whether a date that begins at the token `start` could take the token `at` as its year. Other
// numbers of four digits have a year's shape too, but are far more likely to be sums.
pub fn Message.is_year_of(self, start: Size, at: Size) -> Bool {
  claim result == @could_be_year(start, at)

  token = @tokens.get(at) else return false
  token.text.size == 4
    and token.text.parse_digits(10) is some(2020..=2099)
    and @ends_of(:date, start).has(Size(at + 1))
}

fn starts_with_name(rest: [Token], name: [Token]) -> Bool {
  claim result == (0 < name.size <= rest.size and has_keys(rest[..name.size], name))

  if name.is_empty() or name.size > rest.size { return false }
  for at, token in name {
    if rest[at].key != token.key { return false }
  }

  true
}

pub data Code { size: Size, token_count: Size }

// A code is a whole word of ASCII letters and digits, with at least one digit.
pub fn code_at(message: [Token], start: Size) -> Code? {
  claim if result is some(code) {
    is_code_at(message, start, start + code.token_count, code.size)
  }

  claim every end: Size {
    every size: Size {
      if is_code_at(message, start, end, size) {
        result is some(code) and start + code.token_count == end and code.size == size
      }
    }
  }

  if start >= message.size or values.is_inside_word(message, start) { return none }

  var text = copy message[start].text, end = start + 1
  while values.is_inside_word(message, end) {
    invariant text == values.written(message[start..end])

    text.add(message[end].text)
    end += 1
  }

  has_digit = text.bytes.any(byte => byte.is_digit())
  is_plain = text.bytes.all(byte => byte.is_digit() or byte.is_letter())
  if has_digit and is_plain { Code { size: text.size, token_count: end - start } } else { none }
}

// In a shape, d is one or two digits, y is four, M is a month's name and P is AM or PM.
internal const date_shapes = texts_of("""
  d/d/d d/d/y y/d/d d-d-d d-d-y y-d-d d.d.d d.d.y y.d.d
  Md Mdy Md,y M.d M.dy M.d,y dM dMy dM,y dM.y dM.,y d-M-d d-M-y
  """)
internal const time_shapes = texts_of("d:d d:d:d dP d:dP d:d:dP")

// NN is how noon is written in the Philippines.
internal const halves_of_day = texts_of("am pm nn")
internal const months = texts_of("""
  january february march april may june july august september october november december
  jan feb mar apr jun jul aug sep sept oct nov dec
  enero pebrero marso abril mayo hunyo hulyo agosto setyembre oktubre nobyembre disyembre
  """)

pub fn is_month(key: Text) -> Bool { months.has(key) }

fn texts_of(list: Str) -> List<Text> { list.words().map(word => Text(word)) }

// Returns the length of each run of tokens that starts `rest` and has one of these shapes.
fn lengths_with_shape(rest: [Token], shapes: [Text]) -> List<Size> {
  claim every length: Size {
    result.has(length) == (0 < length <= rest.size and has_shape(rest[..length], shapes))
  }

  var lengths = List<Size>(), shape = ""
  for at, token in rest {
    invariant shape == outlines(rest[..at])
    invariant every done in rest[..at] { outline(done) is not none }

    prove every length in at + 1..=rest.size {
      outlines(rest[..at + 1]).is_prefix_of(outlines(rest[..length]))
    }

    shape.add(shape_of(token) else break)
    if not starts_shape(shape, shapes) { break }
    if shapes.has(shape) { lengths.push(at + 1) }
  }

  lengths
}

internal fn starts_shape(start: Str, shapes: [Text]) -> Bool {
  shapes.any(known => known.starts_with(start))
}

internal fn shape_of(token: Token) -> Text? {
  claim if result is some(shape) { outline(token) == shape.bytes } else { outline(token) is none }

  match token.kind {
    :symbol => token.key
    :word if months.has(token.key) => "M"
    :word if halves_of_day.has(token.key) => "P"
    :word => none
    // "25.00" is a sum, and "01.09.2027" is a date.
    :number if token.key.bytes.count(byte => byte == '.') == 1 => none
    :number => shape_of_number(token.key)
  }
}

fn shape_of_number(number: Str) -> Text? {
  proved require number.is_ascii()
  spec whole = outline_of_number(number)
  claim if result is some(found) { whole == found.bytes } else { whole is none }

  var shape = "", rest = number
  loop {
    invariant rest.is_ascii()
    invariant if outline_of_number(rest) is some(tail) {
      whole == shape.bytes + tail
    } else {
      whole is none
    }

    digit_count = rest.skip(0, digits)
    match digit_count {
      1 | 2 => shape.add("d")
      4 => shape.add("y")
      else => return none
    }

    if digit_count == rest.size { return shape }
    shape.add(rest[digit_count..digit_count + 1])
    rest = rest[digit_count + 1..]
  }
}

const digits = ascii_set("0123456789")
