// Defines how a text is split into tokens, for the claims. Nothing here runs.

part of tokens

// Whether the text is just these tokens, in order, with only whitespace between and around them.
pub spec fn are_tokens_of(tokens: [Token], text: Str) -> Bool {
  chars = text.chars.remaining()
  cover(tokens, chars, chars.size)
}

// The same, for the characters before `end`.
spec fn cover(tokens: [Token], chars: [Char], end: Int) -> Bool {
  decreases end

  if not 0 < end <= chars.size { return end == 0 and tokens.is_empty() }
  if chars[end - 1].is_space() { return cover(tokens, chars, end - 1) }

  last = tokens.last() else return false
  any start in 0..end {
    is_token_at(last, chars, start, end) and cover(tokens[..tokens.size - 1], chars, start)
  }
}

// A token takes all that's joined to its first character, so no word or number is cut in two.
spec fn is_token_at(token: Token, chars: [Char], start: Int, end: Int) -> Bool {
  0 <= start < end <= chars.size
    and utf8_chars(token.text) == code_points(chars[start..end])
    and token.is_spaced == (start > 0 and chars[start - 1].is_space())
    and (token.kind == :number) == chars[start].is_digit()
    and (token.kind == :word) == unicode.is_letter(chars[start])
    and (every at in start..end { not chars[at].is_space() })
    and (every at in start + 1..end { joins(token.kind, chars, at) })
    and not joins(token.kind, chars, end)
    and if token.text.is_ascii() { token.key == token.text.lower_ascii() }
}

// Whether a character belongs to the token before it, which is of this kind.
spec fn joins(kind: Kind, chars: [Char], at: Int) -> Bool {
  if kind == :symbol or not 0 <= at < chars.size { return false }
  if kind == :word {
    return unicode.is_letter(chars[at]) or unicode.category(chars[at]) == :nonspacing_mark
  }

  digit_at = if chars[at] == ',' or chars[at] == '.' { at + 1 } else { at }
  digit_at < chars.size and chars[digit_at].is_digit()
}

spec fn code_points(chars: [Char]) -> List<Int> { chars.map(char => Int(char)) }

spec fn without_whitespace(chars: [Char]) -> List<Char> {
  chars.filter(char => not char.is_space())
}

spec fn characters_in(tokens: [Token]) -> List<Int> {
  tokens.flat_map(token => utf8_chars(token.text))
}
