// Defines how a partner writes a reference or a sum of money, for the claims. Nothing here runs.

part of values

// Whether the tokens from `start` up to `end` are a whole reference, whose text is just theirs.
pub spec fn is_reference_at(message: [Token], start: Size, end: Size, text: [u8]) -> Bool {
  start < end <= message.size
    and message[start].kind != :symbol
    and (not touches(message, start) or follows_first_letters(message, start))
    and (every at in start + 1..end { extends_reference(message, at) })
    and not extends_reference(message, end)
    and text == written(message[start..end])
    and (any byte in text { byte.is_digit() })
    and every byte in text { byte.is_digit() or byte.is_letter() or byte == '-' }
}

// Whether the tokens are groups of digits of just these sizes, and the text is all of those digits.
pub spec fn is_grouped_reference_at(
  message: [Token],
  start: Size,
  end: Size,
  sizes: [Size],
  text: [u8],
) -> Bool {
  start + sizes.size == end <= message.size
    and (not touches(message, start) or follows_first_letters(message, start))
    and (every nth, group in message[start..end] {
      group.kind == :number
        and group.text.size == sizes[nth]
        and (nth == 0 or group.is_spaced)
        and every byte in group.text.bytes { byte.is_digit() }
    })
    and not extends_reference(message, end)
    and text == written(message[start..end])
}

pub spec fn follows_first_letters(message: [Token], at: Int) -> Bool {
  0 < at <= message.size and message[at - 1].kind == :word and not touches(message, at - 1)
}

// A hyphen belongs to a reference only if letters or digits follow it.
spec fn extends_reference(message: [Token], at: Int) -> Bool {
  if not 0 <= at < message.size or message[at].is_spaced { return false }
  if message[at].text != "-" { return message[at].kind != :symbol }
  at + 1 < message.size and message[at + 1].kind != :symbol and not message[at + 1].is_spaced
}

// Whether this token and the one before it are letters or digits, with no space between them.
pub spec fn touches(message: [Token], at: Int) -> Bool {
  0 < at < message.size
    and not message[at].is_spaced
    and message[at].kind != :symbol
    and message[at - 1].kind != :symbol
}

pub spec fn written(run: [Token]) -> List<u8> { run.flat_map(token => token.text.bytes) }

// Whether the token is a whole number of the message, with no sign, that gives just this sum.
pub spec fn is_sum_at(message: [Token], at: Size, sum: Pesos) -> Bool {
  if at >= message.size or message[at].kind != :number { return false }
  not has_leading_mark(message, at) and writes_centavos(message[at].text, sum.units)
}

pub spec fn has_leading_mark(message: [Token], at: Size) -> Bool {
  0 < at < message.size
    and not message[at].is_spaced
    and (message[at - 1].text == "-" or message[at - 1].text == ".")
    and (at == 1 or message[at - 1].is_spaced)
}

// Whether more characters would make the text a way of writing this sum.
pub spec fn could_go_on(start: [u8], centavos: Int) -> Bool {
  any more: List<u8> { more.size > 0 and writes_centavos(start + more, centavos) }
}

// This starts from the sum and writes it out, so it shares no arithmetic with the code that reads.
spec fn writes_centavos(text: [u8], centavos: Int) -> Bool {
  if centavos < 0 { return false }

  (whole, fraction) = text.cut('.')
  writes_pesos(whole, centavos / 100) and match fraction {
    some(digits) => writes_fraction(digits, centavos % 100)
    none => centavos % 100 == 0
  }
}

spec fn writes_pesos(text: [u8], pesos: Int) -> Bool {
  text == signed_decimal(pesos) or text == decimal_with_commas(pesos)
}

spec fn writes_fraction(text: [u8], centavos: Int) -> Bool {
  text == zero_padded(centavos, 2) or (centavos % 10 == 0 and text == signed_decimal(centavos / 10))
}

proof fn commas_are_removed(text: [u8]) {
  claim text.replace(",", "") == text.filter(byte => byte != ',')
  decreases text.size

  if text.find_bytes(",") is some(at) {
    commas_are_removed(text[at + 1..])
    filter_all(text[..at], byte => byte != ',')
  }
}
