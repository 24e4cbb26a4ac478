// Recognizes a passed name as partners write it: masked, cut to initials or with the surname first.
//
// A name is followed one token at a time. Only a token that's a word by itself can be masked or
// cut.

part naming, proofs/forms

import unicode
import ./tokens { Token }
import ./values

// A way to have followed part of a name, up to the message's token `end`.
internal data Way {
  end: Size,
  // Whether any word so far was whole or masked.
  is_spelled: Bool = false,
}

// Returns each place where the name could end, if it begins at the token `start`.
pub fn ends_of(message: [Token], start: Size, name: [Token]) -> List<Size> {
  claim every end: Size { result.has(end) == is_person_at(message, start, end, name) }

  // A word that could reverse a notice is never swallowed along with a name.
  claim every end in result { has_no_stray_word(message, start, end, name) } by {
    person_has_no_stray_word(message, start, end, name)
  }

  claim every end in result { start < end <= message.size } by {
    person_has_no_stray_word(message, start, end, name)
  }

  var ends = ends_in_order(message, start, name)
  for cut in 1..name.size {
    if name[cut].is_spaced { ends.append(ends_with_comma(message, start, name, cut)) }
  }

  ends
}

fn ends_in_order(message: [Token], start: Size, name: [Token]) -> List<Size> {
  claim every end: Size { result.has(end) == is_in_order_at(message, start, end, name) }

  var ends = List<Size>(), ways: List<Way> = [Way { end: start }]
  for at in 0..name.size {
    invariant every to: Way {
      ways.has(to) == leads_to(message, Way { end: start }, to, name, 0, at)
    }

    invariant every end: Size {
      ends.has(end) == any done in 0..at { has_last_initial_at(message, start, end, name, done) }
    }

    ends.append(last_initial_ends(message, ways, name, at))
    ways = follow_token(message, ways, name, at)
  }

  ends + spelled_ends(ways)
}

// Once a word is whole or masked, a later one's initial may stand for all the rest.
fn last_initial_ends(message: [Token], ways: [Way], name: [Token], at: Size) -> List<Size> {
  proved require at < name.size
  claim every end: Size {
    result.has(end) == any way in ways {
      way.is_spelled and is_initial_at(message, way.end, end, name, at)
    }
  }

  var ends = List<Size>()
  for way in ways {
    if way.is_spelled { ends.append(initial_ends(message, way.end, name, at)) }
  }

  ends
}

// The words from the token `cut` on come first.
fn ends_with_comma(message: [Token], start: Size, name: [Token], cut: Size) -> List<Size> {
  proved require cut <= name.size
  claim every end: Size {
    result.has(end) == has_comma_at(message, start, end, name, cut)
  }

  var ends = List<Size>()
  ways = follow(message, Way { end: start }, name, cut, name.size)
  for nth, way in ways {
    invariant every end: Size {
      ends.has(end) == any done in ways[..nth] { follows_comma(message, done, end, name, cut) }
    }

    if message.get(way.end)?.key != "," { continue }
    ends.append(spelled_ends(follow(message, Way { ..way, end: way.end + 1 }, name, 0, cut)))
  }

  ends
}

fn spelled_ends(ways: [Way]) -> List<Size> {
  claim every end: Size { result.has(end) == ways.has(Way { end, is_spelled: true }) }

  ways.filter(way => way.is_spelled).map(way => way.end)
}

// Follows the name's tokens from `first` up to `last`.
internal fn follow(
  message: [Token],
  from: Way,
  name: [Token],
  first: Size,
  last: Size,
) -> List<Way> {
  proved require first <= last <= name.size
  claim every to: Way {
    result.has(to) == leads_to(message, from, to, name, first, last)
  }

  var ways: List<Way> = [from]
  for at in first..last {
    invariant every to: Way { ways.has(to) == leads_to(message, from, to, name, first, at) }

    if ways.is_empty() {
      proof dead_end_leads_nowhere(message, from, name, first, at, last)
      break
    }

    ways = follow_token(message, ways, name, at)
  }

  ways
}

// Ways that meet are kept once. Otherwise each word of one letter could double the work.
internal fn follow_token(message: [Token], ways: [Way], name: [Token], at: Size) -> List<Way> {
  proved require at < name.size
  claim every to: Way {
    result.has(to) == any from in ways { is_step(message, from, to, name, at) }
  }

  var next = List<Way>()
  for way in ways { add_new(edit next, steps(message, way, name, at)) }

  next
}

fn add_new(edit ways: List<Way>, more: [Way]) {
  claim every way: Way { ways.has(way) == ((old ways).has(way) or more.has(way)) }

  for new in more { ways.push_unique(new) }
}

fn steps(message: [Token], from: Way, name: [Token], at: Size) -> List<Way> {
  proved require at < name.size
  claim every to: Way { result.has(to) == is_step(message, from, to, name, at) }

  start = from.end
  if start >= message.size or not start_alike(message[start], name[at]) { return [] }

  var ways = initial_ends(message, start, name, at).map(end => Way { ..from, end })
  if are_alike(message[start], name[at]) { ways.push(Way { end: start + 1, is_spelled: true }) }
  ways + mask_ends(message, start, name, at).map(end => Way { end, is_spelled: true })
}

// An initial never touches a digit, since "P500" is a sum and "A1" is a code.
fn initial_ends(message: [Token], start: Size, name: [Token], at: Size) -> List<Size> {
  proved require at < name.size
  claim every end: Size {
    result.has(end) == is_initial_at(message, start, end, name, at)
  }

  initial = message.get(start) else return []
  if not start_alike(initial, name[at]) or not is_letters_alone(name, at) { return [] }
  if values.is_inside_word(message, start) or values.is_inside_word(message, start + 1) {
    return []
  }

  if letters_of(initial).size != 1 { return [] }
  if message.get(start + 1)?.key == "." { [start + 1, start + 2] } else { [start + 1] }
}

// No letter may run on from a masked word, so "M***A" isn't "M***" and an initial.
fn mask_ends(message: [Token], start: Size, name: [Token], at: Size) -> List<Size> {
  proved require at < name.size and has_first_letter(message, start, name, at)
  claim every end: Size { result.has(end) == is_mask_at(message, start, end, name, at) }

  if not is_letters_alone(name, at) or not continues_mask(message, start + 1) { return [] }

  word = letters_of(name[at])
  var ends = List<Size>(), shown = letters_of(message[start]), next = start + 1
  while shown.size <= word.size and continues_mask(message, next) {
    invariant start < next <= message.size and shown == letters_in(message[start..next])
    invariant every inner in start + 1..next { is_inside_mask(message, inner) }
    invariant every end: Size {
      ends.has(end) == (end <= next and is_mask_at(message, start, end, name, at))
    }

    shown.append(letters_of(message[next]))
    next += 1
    runs_on = continues_mask(message, next) and message[next].kind == :word
    if not runs_on and masks(shown, word) { ends.push(next) }
  }

  ends
}

internal fn masks(shown: [Char], word: [Char]) -> Bool {
  claim result == is_mask_of(shown, word)

  if shown.size != word.size { return false }
  for at, letter in shown {
    if letter != '*' and letter != word[at] { return false }
  }

  true
}

internal fn continues_mask(message: [Token], at: Size) -> Bool {
  if at == 0 or at >= message.size or message[at].is_spaced { return false }
  message[at].key == "*" or (message[at].kind == :word and message[at - 1].key == "*")
}

internal fn is_letters_alone(name: [Token], at: Size) -> Bool {
  proved require at < name.size
  claim result == is_word_by_itself(name, at)

  name[at].kind == :word
    and (at == 0 or name[at].is_spaced)
    and (at + 1 == name.size or name[at + 1].is_spaced)
}

internal fn start_alike(a: Token, b: Token) -> Bool { first_letter(a.key) == first_letter(b.key) }

fn first_letter(key: Str) -> Char? {
  claim result == plain_chars(key).first()

  var rest = key
  rest.next_char().map(without_tilde)
}

fn are_alike(a: Token, b: Token) -> Bool { a.key.replace("ñ", "n") == b.key.replace("ñ", "n") }

// An accent that has no single character with its letter still isn't a letter of its own.
internal fn letters_of(token: Token) -> List<Char> {
  claim result == letters(token)

  token.key.char_list().map(without_tilde).filter(is_not_accent)
}

fn is_not_accent(char: Char) -> Bool { unicode.category(char) is not :nonspacing_mark }

fn without_tilde(letter: Char) -> Char {
  if letter == 'ñ' { 'n' } else { letter }
}
