// Recognizes a message that may have been cut off partway through a detail. Such a message isn't
// read that way, but the half may leave another reading in doubt.

part of details

// Whether what's left of the message, from the token `start` on, could go on to be such a detail.
pub fn Message.may_stop_in(self, detail: Detail, start: Size) -> Bool {
  match detail {
    :name => @names.any(name => may_stop_in_name(self, start, name.tokens))
    :person => @names.any(name => people.may_stop_in(self, start, name.tokens))
    :date => may_stop_in_shape(self, start, date_shapes)
    :time => may_stop_in_shape(self, start, time_shapes)
    :number => endings.may_be_in_number(self, start)
    :code(size) => endings.may_be_in_code(self, start, size)
  }
}

fn may_stop_in_name(message: Message, start: Size, name: [Token]) -> Bool {
  var at = start
  for own in name {
    token = message.tokens.get(at) else return true
    if endings.may_be_in_spelling(message, at, own.key) { return true }
    if token.key != own.key { return false }
    at += 1
  }

  false
}

fn may_stop_in_shape(message: Message, start: Size, shapes: [Text]) -> Bool {
  var shape = ""
  for at in start..message.tokens.size {
    if endings.last_word(message, at) is some(word) {
      if longer_shapes(word).any(last => starts_shape(shape + last, shapes)) { return true }
    }

    shape.add(shape_of(message.tokens[at]) else return false)
    if not starts_shape(shape, shapes) { return false }
  }

  shapes.any(known => values.is_start_of(shape, known))
}

// Returns the shapes that more characters could give a word or a number.
fn longer_shapes(start: Str) -> List<Text> {
  words = (months + halves_of_day).filter(word => values.is_start_of(start, word))
  numbers = ["0", "00", "000", ".0"].map(more => start + more)
  (words + numbers).filter_map(text => {
    if tokens.split(text) is [only] { shape_of(only) } else { none }
  })
}
