// Recognizes the endings that can only leave a notice in doubt. Each `is_half_` function says
// whether what's left of the message, from a given token on, could go on to be such a thing.
//
// No notice is ever read because of these, and they're only tested. endings.stet has the proved
// ones.

import unicode
import ./details { Detail, Message, shape_of, starts_shape }
import ./endings { fits_groups, is_in_last_run, joined, last_word }
import ./people { Way }
import ./tokens { Token }
import ./values { is_start_of }

// Unlike `endings.stops_in_wording`, this allows for an accent that was parted from its letter,
// which leaves "Pen" of "Peña".
pub fn is_half_wording(message: Message, at: Size, key: Str) -> Bool {
  if at >= message.tokens.size or message.tokens[at].key.size > key.size { return false }
  last_word(message, at) is some(word) and is_start_of(unicode.nfd(word), unicode.nfd(key))
}

// These two are for a reference that the message hasn't given. It needn't have a digit of it yet.
pub fn is_half_reference(message: Message, at: Size) -> Bool {
  is_in_last_run(message, at)
    and values.can_start_reference(message.tokens, at)
    and "{joined(message.tokens[at..])}0".split('-').all(part => is_letters_and_digits(part))
}

pub fn is_half_groups(message: Message, at: Size, sizes: [Size]) -> Bool {
  fits_groups(message, at, sizes)
    and values.can_start_reference(message.tokens, at)
    and not values.fills_groups(joined(message.tokens[at..]), sizes)
}

pub fn is_half_detail(message: Message, at: Size, detail: Detail) -> Bool {
  match detail {
    :name => message.names.any(name => is_half_name(message, at, name.tokens))
    :person => message.names.any(name => is_half_person(message, at, name.tokens))
    :date => is_half_shape(message, at, details.date_shapes)
    :time => is_half_shape(message, at, details.time_shapes)
    :number => endings.stops_in_number(message, at)
    :code(size) => is_half_code(message, at, size)
  }
}

fn is_half_code(message: Message, at: Size, size: Size) -> Bool {
  if not is_in_last_run(message, at) or values.is_inside_word(message.tokens, at) { return false }

  text = joined(message.tokens[at..])
  text.size < size and is_letters_and_digits(text)
}

fn is_letters_and_digits(text: Str) -> Bool {
  not text.is_empty() and text.bytes.all(byte => byte.is_letter() or byte.is_digit())
}

// ---- Dates and times ----

fn is_half_shape(message: Message, start: Size, shapes: [Text]) -> Bool {
  var shape = ""
  for at in start..message.tokens.size {
    if last_word(message, at) is some(word) {
      if longer_shapes(word).any(last => starts_shape(shape + last, shapes)) { return true }
    }

    shape.add(shape_of(message.tokens[at]) else return false)
    if not starts_shape(shape, shapes) { return false }
  }

  shapes.any(known => is_start_of(shape, known))
}

// Returns the shapes that more characters could give a word or a number.
fn longer_shapes(start: Str) -> List<Text> {
  words = (details.months + details.halves_of_day).filter(word => is_start_of(start, word))
  numbers = ["0", "00", "000", ".0"].map(more => start + more)
  (words + numbers).filter_map(text => {
    if tokens.split(text) is [only] { shape_of(only) } else { none }
  })
}

// ---- Names ----

fn is_half_name(message: Message, start: Size, name: [Token]) -> Bool {
  var at = start
  for own in name {
    token = message.tokens.get(at) else return true
    if is_half_wording(message, at, own.key) { return true }
    if token.key != own.key { return false }
    at += 1
  }

  false
}

// The name may be in any of the forms that people.stet follows.
fn is_half_person(message: Message, start: Size, name: [Token]) -> Bool {
  if is_half_run(message, start, name, 0, name.size) { return true }

  for cut in 1..name.size {
    if not name[cut].is_spaced { continue }
    if is_half_run(message, start, name, cut, name.size) { return true }

    for way in people.follow(message.tokens, Way { end: start }, name, cut, name.size) {
      if way.end >= message.tokens.size { return true }
      if message.tokens[way.end].key != "," { continue }
      if is_half_run(message, way.end + 1, name, 0, cut) { return true }
    }
  }

  false
}

// Whether it stops before or inside one of the name's tokens from `first` up to `last`.
fn is_half_run(message: Message, start: Size, name: [Token], first: Size, last: Size) -> Bool {
  proved require first <= last <= name.size

  var ways: List<Way> = [Way { end: start }]
  for at in first..last {
    if ways.any(way => is_half_token(message, way.end, name, at)) { return true }

    ways = people.follow_token(message.tokens, ways, name, at)
    if ways.is_empty() { break }
  }

  false
}

fn is_half_token(message: Message, start: Size, name: [Token], at: Size) -> Bool {
  proved require at < name.size

  first = message.tokens.get(start) else return true
  if message.ends_with_space or not people.start_alike(first, name[at]) { return false }

  // A huge word isn't spelled out again for each name. Only "ñ" for "n" makes a start any longer.
  if first.key.size > 2 * name[at].key.size { return false }

  is_plain_half = last_word(message, start) is some(word)
    and is_start_of(plain_spelling(word), plain_spelling(name[at].key))
  is_plain_half
    or (people.is_letters_alone(name, at) and is_half_mask(message.tokens, start, name[at]))
}

// A cut may part an accent from its letter.
fn plain_spelling(key: Str) -> Text { unicode.nfd(key.replace("ñ", "n")) }

fn is_half_mask(message: [Token], start: Size, own: Token) -> Bool {
  word = people.letters_of(own)
  var shown = List<Char>()
  for at in start..message.size {
    if at > start and not people.continues_mask(message, at) { return false }
    shown.append(people.letters_of(message[at]))
    if shown.size >= word.size { return false }
  }

  people.masks(shown, word.first_items(shown.size))
}
