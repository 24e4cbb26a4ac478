// Splits text into words, numbers and symbols. Messages and templates are split the same way.

part spelling

import unicode

pub type Kind = word | number | symbol

pub type Token {
  pub readonly kind: Kind,
  // The token as it was written.
  pub readonly text: Text,
  // What tokens are compared by, which leaves out case and the way that an accent is encoded.
  pub readonly key: Text,
  // Whether whitespace comes just before the token.
  pub readonly is_spaced: Bool,
}
  claim if @kind == :number { @key.is_ascii() }

// Only whitespace is dropped. Any other character that isn't part of a word or a number becomes a
// symbol, since even an emoji can say that a transfer failed.
pub fn split(text: Str) -> List<Token> {
  claim are_tokens_of(result, text)

  // Nothing that a person could read is lost, repeated or moved.
  claim characters_in(result) == code_points(without_whitespace(text.chars.remaining()))

  var tokens = List<Token>(), is_spaced = false, at = 0
  chars = text.char_list()
  while at < chars.size {
    invariant cover(tokens, chars, at)
    invariant characters_in(tokens) == code_points(without_whitespace(chars[..at]))
    invariant is_spaced == (at > 0 and chars[at - 1].is_space())

    if chars[at].is_space() {
      is_spaced = true
      at += 1
      continue
    }

    kind = kind_of(chars[at])
    spec start = at
    var written = ""
    loop {
      invariant start <= at < chars.size
      invariant utf8_chars(written) == code_points(chars[start..at])
      invariant if kind == :number { written.is_ascii() and Int(chars[at]) < 128 }
      invariant every inner in start + 1..at + 1 { joins(kind, chars, inner) }
      invariant every inner in start..at + 1 { not chars[inner].is_space() }

      proof utf8_push(written, Int(chars[at]))
      written.push_char(chars[at])
      at += 1
      if not continues(kind, chars[at..]) { break }
    }

    tokens.push(Token { kind, key: key_of(written), text: written, is_spaced })
    prove without_whitespace(chars[start..at]) == chars[start..at]
    prove chars[..at] == chars[..start] + chars[start..at]
    prove is_token_at(tokens[tokens.size - 1], chars, start, at)
    is_spaced = false
  }

  tokens
}

fn kind_of(first: Char) -> Kind {
  if first.is_digit() { :number } else if unicode.is_letter(first) { :word } else { :symbol }
}

// A number keeps the commas and points between its digits, so no blank can take just part of it.
fn continues(kind: Kind, rest: [Char]) -> Bool {
  next = rest.first() else return false
  match kind {
    :word => unicode.is_letter(next) or unicode.category(next) is :nonspacing_mark
    :number => next.is_digit() or (next is ',' | '.' and rest.size > 1 and rest[1].is_digit())
    :symbol => false
  }
}

fn key_of(written: Str) -> Text {
  if written.is_ascii() { return written.lower_ascii() }

  // Phones curl apostrophes and quotes without being asked.
  match written {
    "‘" | "’" => "'"
    "“" | "”" => "\""
    else => unicode.nfc(unicode.fold_simple(written))
  }
}
