// Defines what's left of a word or a value that was cut off, for the claims. Nothing here runs.

part of endings

// Whether all that's left of the message, from the token `at` on, is the start of this wording.
pub spec fn is_part_of_wording(message: Message, at: Size, key: [u8]) -> Bool {
  is_unfinished_token(message, at) and is_proper_start(last_keys(message, at), key)
}

pub spec fn is_part_of_number(message: Message, at: Size) -> Bool {
  is_unfinished_token(message, at) and at + 2 == message.tokens.size
}

// Whether more characters would make it a way of writing this sum.
pub spec fn is_part_of_sum(message: Message, at: Size, sum: Pesos) -> Bool {
  is_unfinished_token(message, at)
    and not values.has_leading_mark(message.tokens, at)
    and values.could_go_on(last_keys(message, at), sum.units)
}

// Whether more characters would make it the sum that's known, or any sum if none is.
pub spec fn is_part_of_any_sum(message: Message, at: Size, known: Pesos?) -> Bool {
  any sum: Pesos {
    (known is none or known == sum) and is_part_of_sum(message, at, sum)
  }
}

// Whether it's just groups of digits, or a reference with at most a hyphen after it.
pub spec fn is_part_of_any_reference(message: Message, at: Size) -> Bool {
  size = message.tokens.size
  if at >= size { return false }
  if every token in message.tokens[at..] { is_digits(token) } { return true }

  is_unbroken(message, at) and any found: Reference {
    values.is_reference_at(message.tokens, at, found.end, found.text)
      and (found.end == size or (found.end + 1 == size and message.tokens[found.end].text == "-"))
  }
}

pub spec fn is_part_of_reference(message: Message, at: Size, known: [u8]) -> Bool {
  is_unbroken(message, at) and spells_start(message.tokens, at, known)
}

// Only the last group may be short, and not if a space follows it.
pub spec fn is_part_of_groups(message: Message, at: Size, sizes: [Size], known: [u8]) -> Bool {
  if not spells_start(message.tokens, at, known) { return false }

  rest = message.tokens[at..]
  rest.size <= sizes.size and every nth, group in rest {
    is_digits(group)
      and if nth == rest.size - 1 and not message.ends_with_space {
        group.text.size <= sizes[nth]
      } else {
        group.text.size == sizes[nth]
      }
  }
}

spec fn spells_start(message: [Token], at: Size, reference: [u8]) -> Bool {
  at < message.size
    and (not values.touches(message, at) or values.follows_first_letters(message, at))
    and is_proper_start(values.written(message[at..]), reference)
}

spec fn is_digits(token: Token) -> Bool {
  token.kind == :number and every byte in token.text.bytes { byte.is_digit() }
}

spec fn is_proper_start(start: [u8], whole: [u8]) -> Bool {
  start.size < whole.size and whole[..start.size] == start
}

spec fn is_unbroken(message: Message, at: Size) -> Bool {
  at < message.tokens.size
    and not message.ends_with_space
    and every token in message.tokens[at + 1..] { not token.is_spaced }
}

// Whether what's left is one token, or a number with a point or a comma that digits could follow.
spec fn is_unfinished_token(message: Message, at: Size) -> Bool {
  run = message.tokens
  is_unbroken(message, at)
    and (at + 1 == run.size
      or (at + 2 == run.size
        and run[at].kind == :number
        and (run[at + 1].text == "." or run[at + 1].text == ",")))
}

spec fn last_keys(message: Message, at: Size) -> [u8] {
  first = message.tokens.get(at) else return []
  second = message.tokens.get(at + 1) else return first.key.bytes
  first.key.bytes + second.text.bytes
}
