// Recognizes a message that may have been cut off partway through a word or a value. Each function
// takes the position of the token that would start it.

import ./details { Message }
import ./notice { Pesos }
import ./tokens { Token }
import ./values

pub fn may_be_in_wording(message: Message, at: Size, key: Str) -> Bool {
  last_word(message, at) is some(word) and is_start_of(word, key)
}

// Any shorter start of a number is itself a whole one.
pub fn may_be_in_number(message: Message, at: Size) -> Bool {
  at + 2 == message.tokens.size and last_word(message, at) is not none
}

// If the message has already given the sum, this has to be the start of that one.
pub fn may_be_in_sum(message: Message, at: Size, known: Pesos? = none) -> Bool {
  number = last_word(message, at) else return false
  if values.is_signed_or_fraction(message.tokens, at) { return false }

  sum = known else return values.starts_longer_sum(number)
  is_start_of(number, sum.text()) or is_start_of(number, sum.text().with_commas())
}

pub fn may_be_in_reference(message: Message, at: Size) -> Bool {
  // Even after a space, more groups could have followed.
  if message.tokens[at..].all(values.is_group) { return true }
  if not is_in_last_run(message, at) { return false }

  found = values.reference_at(message.tokens, at) else return false
  after = message.tokens[found.end..]
  after.is_empty() or (after.size == 1 and after[0].text == "-")
}

// These two are for a reference that the message has already given.
pub fn may_be_in_same_reference(message: Message, at: Size, known: Str) -> Bool {
  is_in_last_run(message, at) and starts_reference(message.tokens, at, known)
}

pub fn may_be_in_same_groups(message: Message, at: Size, sizes: [Size], known: Str) -> Bool {
  rest = message.tokens[at..]
  if rest.size > sizes.size { return false }
  for nth, group in rest {
    may_be_short = nth + 1 == rest.size and not message.ends_with_space
    fits = group.text.size == sizes[nth] or (may_be_short and group.text.size < sizes[nth])
    if not values.is_group(group) or not fits { return false }
  }

  starts_reference(message.tokens, at, known)
}

fn starts_reference(message: [Token], at: Size, known: Str) -> Bool {
  var text = ""
  for token in message[at..] { text.add(token.text) }

  values.can_start_reference(message, at) and is_start_of(text, known)
}

fn is_start_of(start: Str, whole: Str) -> Bool {
  start.size < whole.size and whole.starts_with(start)
}

// Whether no space comes anywhere after the token.
fn is_in_last_run(message: Message, at: Size) -> Bool {
  at < message.tokens.size
    and not message.ends_with_space
    and not message.tokens[at + 1..].any(token => token.is_spaced)
}

// Returns the key of what's left of the message, if that could be the start of a single token. A
// number that's cut off just after its point or a comma is split in two.
fn last_word(message: Message, at: Size) -> Text? {
  if message.ends_with_space { return none }
  match message.tokens[at..] {
    [last] => last.key
    [number, mark] if number.kind == :number and mark.text is "." | "," and not mark.is_spaced =>
      number.key + mark.text
    else => none
  }
}
