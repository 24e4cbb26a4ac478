// Reads a reference or a sum of money from a message's tokens.

part notation, proofs/sums

import ./notice { Pesos }
import ./tokens { Token }

pub data Reference { text: Text, end: Size }

// A reference is ASCII letters and digits, with hyphens between them. It needs a digit, so that an
// ordinary word is never one. All of it is taken, so the rest can't be read as something else.
pub fn reference_at(message: [Token], start: Size) -> Reference? {
  claim every found: Reference {
    (result == found) == is_reference_at(message, start, found.end, found.text)
  }

  if start >= message.size or message[start].kind == :symbol { return none }
  if not can_start_reference(message, start) { return none }

  var text = "", end = start
  loop {
    invariant text == written(message[start..end])

    text.add(message[end].text)
    end += 1
    if not continues_reference(message, end) { break }
  }

  has_digit = text.bytes.any(byte => byte.is_digit())
  is_plain = text.bytes.all(byte => byte.is_digit() or byte.is_letter() or byte == '-')
  if has_digit and is_plain { Reference { text, end } } else { none }
}

// How many digits each group of a reference has.
pub type Grouping = List<Size> where it.size >= 2 and it.all(size => size > 0)

// Returns the groups' digits, joined. As with any reference, nothing may run on from its end.
pub fn grouped_reference_at(message: [Token], start: Size, sizes: Grouping) -> Reference? {
  claim every found: Reference {
    (result == found) == is_grouped_reference_at(message, start, found.end, sizes, found.text)
  }

  // No digit is dropped or added, whatever the groups hold.
  claim if result is some(found) {
    found.text.size == sizes.sum() and every byte in found.text.bytes { byte.is_digit() }
  }

  end = start + sizes.size
  if end > message.size or not can_start_reference(message, start) { return none }

  var text = ""
  for nth, group in message[start..end] {
    invariant text == written(message[start..start + nth])

    if not is_group(group) or group.text.size != sizes[nth] { return none }
    if nth > 0 and not group.is_spaced { return none }
    text.add(group.text)
  }

  if continues_reference(message, end) { none } else { Reference { text, end } }
}

// Whether a reference could be written in these groups.
pub fn fills_groups(reference: Str, sizes: [Size]) -> Bool {
  claim result
    == (sizes.sum() == reference.size and every byte in reference.bytes { byte.is_digit() })

  var left = reference.size
  for size in sizes {
    if size > left { return false }
    left -= size
  }

  left == 0 and reference.bytes.all(byte => byte.is_digit())
}

// A number with a point or a comma in it isn't a group.
pub fn is_group(token: Token) -> Bool {
  token.kind == :number and token.text.bytes.all(byte => byte.is_digit())
}

fn continues_reference(message: [Token], at: Size) -> Bool {
  is_hyphen = at < message.size and message[at].text == "-" and not message[at].is_spaced
  continues_word(message, if is_hyphen { at + 1 } else { at })
}

// A reference starts a word, or follows the letters that do, as in "Ref12345".
pub fn can_start_reference(message: [Token], at: Size) -> Bool {
  if not is_inside_word(message, at) { return true }
  message[at - 1].kind == :word and not is_inside_word(message, at - 1)
}

// Whether a token touches the letters or digits before it, as "500" does in "PHP500".
pub fn is_inside_word(message: [Token], at: Int) -> Bool {
  at > 0 and continues_word(message, at) and message[at - 1].kind != :symbol
}

fn continues_word(message: [Token], at: Size) -> Bool {
  at < message.size and message[at].kind != :symbol and not message[at].is_spaced
}

pub fn pesos_at(message: [Token], at: Size) -> Pesos? {
  claim every sum: Pesos { (result == sum) == is_sum_at(message, at, sum) }

  token = try message.get(at)
  if token.kind != :number or is_signed_or_fraction(message, at) { return none }
  parse_pesos(token.text)
}

// Neither "Sent -500" nor "Sent .50" gives whole pesos, even if a template has that symbol there.
pub fn is_signed_or_fraction(message: [Token], at: Size) -> Bool {
  if at == 0 or message[at].is_spaced { return false }
  before = message[at - 1]
  (before.text == "-" or before.text == ".") and (before.is_spaced or at == 1)
}

// Whether more characters could make this a sum. If any could, then zeros could.
pub fn starts_longer_sum(number: Str) -> Bool {
  claim result == any sum: Pesos { could_go_on(number, sum.units) }

  prove every sum: Pesos {
    if could_go_on(number, sum.units) {
      any least in 0..=sum.units { zeros_finish(number, least) }
    }
  } by {
    zeros_cover_all(number, sum.units)
  }

  ["0", "00", "000", ".0"].any(zeros => is_sum_with(number, zeros))
}

fn is_sum_with(start: Str, more: Str) -> Bool {
  claim result == any sum: Pesos { writes_centavos(start.bytes + more.bytes, sum.units) }
  claim if result and more.size > 0 {
    any sum: Pesos { could_go_on(start, sum.units) }
  }

  found = parse_pesos(start + more)
  prove if found is some(sum) { writes_centavos(start.bytes + more.bytes, sum.units) }
  found is not none
}

// Whether more characters could make it this sum. Every way to write one starts one of these two.
pub fn starts_sum(number: Str, sum: Pesos) -> Bool {
  claim result == could_go_on(number, sum.units) by { two_ways_cover_all(number, sum.units) }

  if sum.units < 0 { return false }
  (pesos, centavos) = (sum.units / 100, (sum.units % 100).zero_pad(2))
  is_start_of(number, "{pesos}.{centavos}")
    or is_start_of(number, "{pesos.with_commas()}.{centavos}")
}

pub fn is_start_of(start: Str, whole: Str) -> Bool {
  start.size < whole.size and whole.starts_with(start)
}

// Anything but the Philippine way of writing money is refused. "1.500" and "1,50" mean different
// sums to different people, and a leading zero marks a code or a phone number.
fn parse_pesos(number: Str) -> Pesos? {
  claim every sum: Pesos { (result == sum) == writes_centavos(number, sum.units) }

  (whole, fraction) = number.cut('.')
  pesos = try parse_whole(whole)
  centavos = if fraction is some(digits) { try parse_fraction(digits) } else { 0 }
  Pesos.units(try (try pesos.checked_mul(100)).checked_add(centavos))
}

fn parse_whole(whole: Str) -> Int? {
  claim every pesos: Int {
    (result == pesos) == (pesos >= 0 and writes_pesos(whole, pesos))
  }

  prove every pesos: Int {
    if pesos >= 0 and writes_pesos(whole, pesos) {
      whole.replace(",", "").parse_digits(10) == pesos
    }
  } by {
    commas_are_removed(whole)
    decimal_without_commas(pesos)
    filter_all(signed_decimal(pesos), byte => byte != ',')
  }

  pesos = try whole.replace(",", "").parse_digits(10)
  if whole == "{pesos}" or whole == pesos.with_commas() { pesos } else { none }
}

fn parse_fraction(digits: Str) -> Int? {
  claim every centavos: Int {
    (result == centavos) == (0 <= centavos < 100 and writes_fraction(digits, centavos))
  }

  match digits.size {
    1 => 10 * try digits.parse_digits(10)
    2 => digits.parse_digits(10)
    else => none
  }
}
