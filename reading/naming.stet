// Defines the forms in which a partner may write a name, for the claims. Nothing here runs.

part of people

// Whether the tokens from `start` up to `end` are this name, in one of its forms.
pub spec fn is_person_at(message: [Token], start: Size, end: Size, name: [Token]) -> Bool {
  is_in_order_at(message, start, end, name) or any cut in 1..name.size {
    name[cut].is_spaced and has_comma_at(message, start, end, name, cut)
  }
}

// Every word is there, or a last initial stands for the rest.
spec fn is_in_order_at(message: [Token], start: Size, end: Size, name: [Token]) -> Bool {
  leads_to(message, Way { end: start }, Way { end, is_spelled: true }, name, 0, name.size)
    or any at in 0..name.size { has_last_initial_at(message, start, end, name, at) }
}

spec fn has_last_initial_at(
  message: [Token],
  start: Size,
  end: Size,
  name: [Token],
  at: Int,
) -> Bool {
  any before: Way {
    before.is_spelled
      and leads_to(message, Way { end: start }, before, name, 0, at)
      and is_initial_at(message, before.end, end, name, at)
  }
}

// The name's tokens from `cut` on come first, then a comma, and then all the others.
spec fn has_comma_at(message: [Token], start: Size, end: Size, name: [Token], cut: Int) -> Bool {
  any comma: Way {
    leads_to(message, Way { end: start }, comma, name, cut, name.size)
      and follows_comma(message, comma, end, name, cut)
  }
}

spec fn follows_comma(message: [Token], comma: Way, end: Size, name: [Token], cut: Int) -> Bool {
  if comma.end >= message.size or message[comma.end].key != "," { return false }

  after = Way { ..comma, end: comma.end + 1 }
  leads_to(message, after, Way { end, is_spelled: true }, name, 0, cut)
}

// Whether the message has the name's tokens from `first` up to `last`, and nothing between them.
spec fn leads_to(
  message: [Token],
  from: Way,
  to: Way,
  name: [Token],
  first: Int,
  last: Int,
) -> Bool {
  decreases last - first

  if last <= first { return to == from }
  any before: Way {
    leads_to(message, from, before, name, first, last - 1)
      and is_step(message, before, to, name, last - 1)
  }
}

// One token of the name is whole, masked or cut to its initial.
spec fn is_step(message: [Token], from: Way, to: Way, name: [Token], at: Int) -> Bool {
  (to.is_spelled and is_whole_at(message, from.end, to.end, name, at))
    or (to.is_spelled and is_mask_at(message, from.end, to.end, name, at))
    or (to.is_spelled == from.is_spelled and is_initial_at(message, from.end, to.end, name, at))
}

spec fn is_whole_at(message: [Token], start: Int, end: Int, name: [Token], at: Int) -> Bool {
  has_first_letter(message, start, name, at)
    and end == start + 1
    and message[start].key.bytes.replace("ñ", "n") == name[at].key.bytes.replace("ñ", "n")
}

spec fn is_initial_at(message: [Token], start: Int, end: Int, name: [Token], at: Int) -> Bool {
  has_first_letter(message, start, name, at)
    and is_word_by_itself(name, at)
    and letters(message[start]).size == 1
    and not values.touches(message, start)
    and not values.touches(message, start + 1)
    and (end == start + 1 or (end == start + 2 <= message.size and message[start + 1].key == "."))
}

spec fn is_mask_at(message: [Token], start: Int, end: Int, name: [Token], at: Int) -> Bool {
  has_first_letter(message, start, name, at)
    and is_word_by_itself(name, at)
    and start + 1 < end <= message.size
    and (every inner in start + 1..end { is_inside_mask(message, inner) })
    and not (is_inside_mask(message, end) and message[end].kind == :word)
    and is_mask_of(letters_in(message[start..end]), letters(name[at]))
}

// Whether a token is an asterisk or the letters after one, with no space before it.
spec fn is_inside_mask(message: [Token], at: Int) -> Bool {
  0 < at < message.size
    and not message[at].is_spaced
    and (message[at].key == "*" or (message[at].kind == :word and message[at - 1].key == "*"))
}

spec fn is_mask_of(shown: [Char], word: [Char]) -> Bool {
  shown.size == word.size and every at, letter in shown { letter == '*' or letter == word[at] }
}

spec fn has_first_letter(message: [Token], start: Int, name: [Token], at: Int) -> Bool {
  0 <= start < message.size
    and 0 <= at < name.size
    and plain_chars(message[start].key).first() == plain_chars(name[at].key).first()
}

spec fn is_word_by_itself(name: [Token], at: Int) -> Bool {
  0 <= at < name.size
    and name[at].kind == :word
    and every edge in [at, at + 1] { edge == 0 or edge == name.size or name[edge].is_spaced }
}

spec fn letters_in(run: [Token]) -> List<Char> { run.flat_map(token => letters(token)) }

spec fn letters(token: Token) -> List<Char> {
  plain_chars(token.key).filter(char => unicode.category(char) != :nonspacing_mark)
}

spec fn plain_chars(key: Str) -> List<Char> {
  key.chars.remaining().map(char => if char == 'ñ' { 'n' } else { char })
}

// Whether each token is one of the name's own, a single letter, a comma or a period, or else is an
// asterisk or touches one. So a word such as "not" can't be among them.
spec fn has_no_stray_word(message: [Token], start: Int, end: Int, name: [Token]) -> Bool {
  every at in max(start, 0)..min(end, message.size) {
    token = message[at]
    (any own in name {
      own.key.bytes.replace("ñ", "n") == token.key.bytes.replace("ñ", "n")
    })
      or letters(token).size == 1
      or token.key == ","
      or token.key == "."
      or is_inside_mask(message, at)
      or is_inside_mask(message, at + 1)
  }
}
