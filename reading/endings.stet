// Recognizes a message that may have been cut off partway through a word or a value. Each function
// takes the position of the token that would start it.

import ./details { Message }
import ./values

pub fn may_be_in_wording(message: Message, at: Size, key: Str) -> Bool {
  last_word(message, at) is some(word) and word.size < key.size and key.starts_with(word)
}

pub fn may_be_in_sum(message: Message, at: Size) -> Bool {
  last_word(message, at) is some(number)
    and not values.is_signed_or_fraction(message.tokens, at)
    and values.starts_longer_sum(number)
}

pub fn may_be_in_reference(message: Message, at: Size) -> Bool {
  rest = message.tokens[at..]
  if rest.is_empty() { return false }

  // Even after a space, more groups could have followed.
  rest.all(values.is_group)
    or (rest.all(token => token.kind != :symbol or token.text == "-")
      and not rest[1..].any(token => token.is_spaced)
      and not message.ends_with_space)
}

// Returns the key of what's left of the message, if that could be the start of a single token. A
// number that's cut off just after its point or a comma is split in two.
fn last_word(message: Message, at: Size) -> Text? {
  if message.ends_with_space { return none }
  match message.tokens[at..] {
    [last] => last.key
    [number, mark] if number.kind == :number and mark.text is "." | "," and not mark.is_spaced =>
      number.key + mark.text
    else => none
  }
}
