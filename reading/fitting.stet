// Defines what each kind of detail may take, for the claims. Nothing here runs.

part of details

// Whether the tokens from `start` up to `end` are one such detail.
pub spec fn Message.fits(self, detail: Detail, start: Size, end: Size) -> Bool {
  if not start < end <= @tokens.size { return false }

  run = @tokens[start..end]
  match detail {
    :name => any name in @names { has_keys(run, name.tokens) }
    :person => any name in @names { people.is_person_at(@tokens, start, end, name.tokens) }
    :date => has_shape(run, date_shapes)
    :time => has_shape(run, time_shapes)
    :number => run.size == 1 and run[0].kind == :number
    :code(size) => is_code_at(@tokens, start, end, size)
  }
}

pub spec fn Message.could_be_year(self, start: Size, at: Size) -> Bool {
  at < @tokens.size
    and @fits(:date, start, at + 1)
    and @tokens[at].text.size == 4
    and @tokens[at].text.parse_digits(10) is some(year)
    and 2020 <= year <= 2099
}

spec fn has_keys(run: [Token], name: [Token]) -> Bool {
  run.size == name.size and every at, token in run { token.key == name[at].key }
}

spec fn is_code_at(message: [Token], start: Int, end: Int, size: Int) -> Bool {
  if not 0 <= start < end <= message.size { return false }

  text = values.written(message[start..end])
  not values.touches(message, start)
    and (every at in start + 1..end { values.touches(message, at) })
    and not values.touches(message, end)
    and text.size == size
    and (any byte in text { byte.is_digit() })
    and every byte in text { byte.is_digit() or byte.is_letter() }
}

spec fn has_shape(run: [Token], shapes: [Text]) -> Bool {
  (every token in run { outline(token) is not none })
    and any shape in shapes { shape == outlines(run) }
}

spec fn outlines(run: [Token]) -> List<u8> { run.flat_map(token => outline(token) else []) }

// "25.00" has decimals, and "01.09.2027" doesn't.
spec fn has_decimals(token: Token) -> Bool {
  token.kind == :number and token.key.bytes.count(byte => byte == '.') == 1
}

// The only words with a place in a shape are the months and the halves of the day.
spec fn outline(token: Token) -> [u8]? {
  if token.kind == :symbol { return token.key.bytes }
  if has_decimals(token) { return none }
  if token.kind == :number { return outline_of_number(token.key) }
  if months.has(token.key) { return "M".bytes }
  if halves_of_day.has(token.key) { "P".bytes } else { none }
}

spec fn outline_of_number(number: [u8]) -> [u8]? {
  decreases number.size

  count = number.skip(0, digits)
  if count != 1 and count != 2 and count != 4 { return none }

  letter = if count == 4 { "y".bytes } else { "d".bytes }
  if count == number.size { return letter }
  letter + [number[count]] + try outline_of_number(number[count + 1..])
}

pub proof fn person_takes_what_name_takes(message: Message, start: Size, end: Size) {
  require message.fits(:name, start, end)
  claim message.fits(:person, start, end)

  prove every name in message.names {
    if has_keys(message.tokens[start..end], name.tokens) {
      people.is_person_at(message.tokens, start, end, name.tokens)
    }
  } by {
    people.passed_name_is_person(message.tokens, start, end, name.tokens)
  }
}
