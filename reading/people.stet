// Recognizes a passed name as partners write it: masked, cut to initials or with the surname first.
//
// A name is followed one token at a time. Only a token that's a word by itself can be masked or
// cut.

part naming

import unicode
import ./tokens { Token }
import ./values

// A way to have followed part of a name, up to the message's token `end`.
data Way {
  end: Size,
  // Whether any word so far was whole or masked.
  is_spelled: Bool = false,
}

// Returns each place where the name could end, if it begins at the token `start`.
pub fn ends_of(message: [Token], start: Size, name: [Token]) -> List<Size> {
  claim every end: Size { result.has(end) == is_person_at(message, start, end, name) }

  var ends = ends_in_order(message, start, name)
  for cut in 1..name.size {
    if name[cut].is_spaced { ends.append(ends_with_comma(message, start, name, cut)) }
  }

  ends
}

fn ends_in_order(message: [Token], start: Size, name: [Token]) -> List<Size> {
  claim every end: Size { result.has(end) == is_in_order_at(message, start, end, name) }

  var ends = List<Size>(), ways: List<Way> = [Way { end: start }]
  for at in 0..name.size {
    // This word's initial may stand for all the rest.
    ends.append(spelled_ends(ways).flat_map(end => initial_ends(message, end, name, at)))
    ways = follow_token(message, ways, name, at)
  }

  ends + spelled_ends(ways)
}

// The words from the token `cut` on come first.
fn ends_with_comma(message: [Token], start: Size, name: [Token], cut: Size) -> List<Size> {
  claim every end: Size {
    result.has(end) == has_comma_at(message, start, end, name, cut)
  }

  follow(message, Way { end: start }, name, cut, name.size)
    .filter(way => message.get(way.end)?.key == ",")
    .flat_map(way => spelled_ends(follow(message, Way { ..way, end: way.end + 1 }, name, 0, cut)))
}

fn spelled_ends(ways: [Way]) -> List<Size> {
  ways.filter(way => way.is_spelled).map(way => way.end)
}

// Follows the name's tokens from `first` up to `last`.
fn follow(message: [Token], from: Way, name: [Token], first: Size, last: Size) -> List<Way> {
  proved require first <= last <= name.size
  claim every to: Way {
    result.has(to) == leads_to(message, from, to, name, first, last)
  }

  var ways: List<Way> = [from]
  for at in first..last {
    if ways.is_empty() { break }
    ways = follow_token(message, ways, name, at)
  }

  ways
}

// Ways that meet are kept once. Otherwise each word of one letter could double the work.
fn follow_token(message: [Token], ways: [Way], name: [Token], at: Size) -> List<Way> {
  proved require at < name.size
  claim every to: Way {
    result.has(to) == any from in ways { is_step(message, from, to, name, at) }
  }

  var next = List<Way>()
  for way in ways {
    for to in steps(message, way, name, at) { next.push_unique(to) }
  }

  next
}

fn steps(message: [Token], from: Way, name: [Token], at: Size) -> List<Way> {
  proved require at < name.size
  claim every to: Way { result.has(to) == is_step(message, from, to, name, at) }

  start = from.end
  if start >= message.size or not start_alike(message[start], name[at]) { return [] }

  var ways = initial_ends(message, start, name, at).map(end => Way { ..from, end })
  if are_alike(message[start], name[at]) { ways.push(Way { end: start + 1, is_spelled: true }) }
  if mask_end(message, start, name, at) is some(end) { ways.push(Way { end, is_spelled: true }) }
  ways
}

// An initial never touches a digit, since "P500" is a sum and "A1" is a code.
fn initial_ends(message: [Token], start: Size, name: [Token], at: Size) -> List<Size> {
  proved require at < name.size
  claim every end: Size {
    result.has(end) == is_initial_at(message, start, end, name, at)
  }

  initial = message.get(start) else return []
  if not start_alike(initial, name[at]) or not is_letters_alone(name, at) { return [] }
  if values.is_inside_word(message, start) or values.is_inside_word(message, start + 1) {
    return []
  }

  if letters_of(initial).size != 1 { return [] }
  if message.get(start + 1)?.key == "." { [start + 1, start + 2] } else { [start + 1] }
}

// No letter may run on from a masked word, so "M***A" isn't "M***" and an initial.
fn mask_end(message: [Token], start: Size, name: [Token], at: Size) -> Size? {
  proved require start < message.size and at < name.size
  claim every end: Size { (result == end) == is_mask_at(message, start, end, name, at) }

  if not is_letters_alone(name, at) or not continues_mask(message, start + 1) { return none }

  word = letters_of(name[at])
  var shown = letters_of(message[start]), end = start + 1
  while shown.size < word.size and continues_mask(message, end) {
    shown.append(letters_of(message[end]))
    end += 1
  }

  if end == start + 1 or shown.size != word.size { return none }
  if continues_mask(message, end) and message[end].kind == :word { return none }
  for nth, letter in shown {
    if letter != '*' and letter != word[nth] { return none }
  }

  end
}

fn continues_mask(message: [Token], at: Size) -> Bool {
  token = message.get(at) else return false
  not token.is_spaced and (token.kind == :word or token.key == "*")
}

fn is_letters_alone(name: [Token], at: Size) -> Bool {
  name[at].kind == :word
    and (at == 0 or name[at].is_spaced)
    and (at + 1 == name.size or name[at + 1].is_spaced)
}

fn start_alike(a: Token, b: Token) -> Bool { first_letter(a.key) == first_letter(b.key) }

fn first_letter(key: Str) -> Char? {
  var rest = key
  rest.next_char().map(without_tilde)
}

fn are_alike(a: Token, b: Token) -> Bool { a.key.replace("ñ", "n") == b.key.replace("ñ", "n") }

// An accent that has no single character with its letter still isn't a letter of its own.
fn letters_of(token: Token) -> List<Char> {
  token.key.char_list().filter(is_not_accent).map(without_tilde)
}

fn is_not_accent(char: Char) -> Bool { unicode.category(char) is not :nonspacing_mark }

fn without_tilde(letter: Char) -> Char {
  if letter == 'ñ' { 'n' } else { letter }
}
