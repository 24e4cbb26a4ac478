// Recognizes the endings that decide how a cut-off notice is read. Each function takes the position
// of the token that would start the word or the value.
// - A `stops_in_` function lets a notice be read, though it stops there after the mark. On another
//   way, the same ending may leave that reading in doubt.
// - A `may_be_short_` function keeps a value from being given, since there may have been more of
//   it.
//
// Each is proved to do just what stopping.stet defines. halves.stet has the endings that can only
// leave a notice in doubt.

part stopping

import ./details { Message }
import ./notice { Pesos }
import ./tokens { Token }
import ./values { Reference, is_start_of }

// ---- Where a notice may stop ----

pub fn stops_in_wording(message: Message, at: Size, key: Str) -> Bool {
  claim result == is_part_of_wording(message, at, key)

  last_word(message, at) is some(word) and is_start_of(word, key)
}

// Any shorter start of a number is itself a whole one.
pub fn stops_in_number(message: Message, at: Size) -> Bool {
  claim result == is_part_of_number(message, at)

  at + 2 == message.tokens.size and last_word(message, at) is not none
}

// If the message has already given the sum, this has to be the start of that one.
pub fn stops_in_sum(message: Message, at: Size, known: Pesos?) -> Bool {
  claim result == is_part_of_any_sum(message, at, known)

  number = last_word(message, at) else return false
  if values.is_signed_or_fraction(message.tokens, at) { return false }

  if known is some(sum) { values.starts_sum(number, sum) } else { values.starts_longer_sum(number) }
}

// These two are for a reference that the message has already given.
pub fn stops_in_same_reference(message: Message, at: Size, known: Str) -> Bool {
  claim result == is_part_of_reference(message, at, known)

  is_in_last_run(message, at) and starts_reference(message.tokens, at, known)
}

pub fn stops_in_same_groups(message: Message, at: Size, sizes: [Size], known: Str) -> Bool {
  claim result == is_part_of_groups(message, at, sizes, known)

  fits_groups(message, at, sizes) and starts_reference(message.tokens, at, known)
}

// ---- Values that may have been cut short ----

pub fn may_be_short_sum(message: Message, at: Size) -> Bool {
  claim result == is_part_of_any_sum(message, at, none)

  stops_in_sum(message, at, none)
}

pub fn may_be_short_reference(message: Message, at: Size) -> Bool {
  claim result == is_part_of_any_reference(message, at)

  if at >= message.tokens.size { return false }

  // Even after a space, more groups could have followed.
  if message.tokens[at..].all(values.is_group) { return true }
  if not is_in_last_run(message, at) { return false }

  found = values.reference_at(message.tokens, at) else return false
  after = message.tokens[found.end..]
  after.is_empty() or (after.size == 1 and after[0].text == "-")
}

// ---- What's left of the message ----

// Whether what's left of the message is some or all of the groups.
internal fn fits_groups(message: Message, at: Size, sizes: [Size]) -> Bool {
  if at >= message.tokens.size or message.tokens.size - at > sizes.size { return false }

  rest = message.tokens[at..]
  for nth, group in rest {
    may_be_short = nth + 1 == rest.size and not message.ends_with_space
    fits = group.text.size == sizes[nth] or (may_be_short and group.text.size < sizes[nth])
    if not values.is_group(group) or not fits { return false }
  }

  true
}

fn starts_reference(message: [Token], at: Size, known: Str) -> Bool {
  proved require at < message.size
  claim result == spells_start(message, at, known)

  values.can_start_reference(message, at) and is_start_of(joined(message[at..]), known)
}

internal fn joined(run: [Token]) -> Text {
  claim result == values.written(run)

  var text = ""
  for token in run { text.add(token.text) }

  text
}

// Whether no space comes anywhere after the token.
internal fn is_in_last_run(message: Message, at: Size) -> Bool {
  at < message.tokens.size
    and not message.ends_with_space
    and not message.tokens[at + 1..].any(token => token.is_spaced)
}

// Returns the key of what's left of the message, if that could be the start of a single token. A
// number that's cut off just after its point or a comma is split in two.
internal fn last_word(message: Message, at: Size) -> Text? {
  claim (result is not none) == is_unfinished_token(message, at)
  claim if result is some(word) { word == last_keys(message, at) }

  if at >= message.tokens.size or message.ends_with_space { return none }
  match message.tokens[at..] {
    [last] => last.key
    [number, mark] if number.kind == :number and mark.text is "." | "," and not mark.is_spaced =>
      number.key + mark.text
    else => none
  }
}
