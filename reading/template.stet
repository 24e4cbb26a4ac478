// Parses a template into the steps that a message has to follow. README.md gives the syntax.

part grammar, proofs/parsing

import ./details { Detail }
import ./notice { Status }
import ./tokens { Token }
import ./values { Grouping }

pub type Blank = reference | grouped(Grouping) | amount | fee | detail(Detail)

pub type Step =
  // One token of the template's own wording, by its key.
  | wording(Text)
  | blank(Blank)
  // These two take no token. They say what the wording around them means.
  | status(Status)
  | no_fee
  // The mark, which takes no token either. A message may be cut off from here on.
  | cut
  // Goes on at any one of these later steps. One past the last step is the template's end.
  | branch(List<Size>)

pub type Template { pub readonly steps: List<Step> }
  where every at, step in steps {
    if step is :branch(targets) {
      every target in targets { target > at }
    }
  }
  claim not can_end_without(@steps, is_status)
  claim not can_end_without(@steps, is_reference)

pub fn is_status(step: Step) -> Bool { step is :status(_) }

pub fn is_reference(step: Step) -> Bool { step is :blank(:reference | :grouped(_)) }

// A number here is a position in the template, in bytes.
pub type SyntaxError =
  | unclosed(Size)
  | unexpected(Size)
  | unknown_blank(Size)
  | needless_parentheses(Size)
  | missing_status
  | missing_reference

pub SyntaxError is Shown {
  fn text(self) -> Text {
    match self {
      :unclosed(at) => "the bracket at byte {at} is never closed"
      :unexpected(at) => "the character at byte {at} needs a backslash before it"
      :unknown_blank(at) => "the blank at byte {at} is of no known type"
      :needless_parentheses(at) => "the ( at byte {at} offers no choice, so it needs a backslash"
      :missing_status => "a message could match without getting a status"
      :missing_reference => "a message could match without giving a reference"
    }
  }
}

// These have a meaning in a template, unless a backslash comes before them.
const special = ascii_set(`{}[]()|\`)

// Returns the part of a template that matches just this wording.
pub fn escape(wording: Str) -> Text {
  var escaped = ""
  for char in wording.chars {
    if u8.of(Int(char)) is some(byte) and special.has(byte) { escaped.push('\\') }
    escaped.push_char(char)
  }

  escaped
}

pub fn Blank.source(self) -> Text {
  match self {
    :grouped(sizes) => "\{reference:{sizes.map(size => "{size}").join(" ")}}"
    :detail(:code(size)) => "\{code:{size}}"
    :detail(detail) => "\{{detail}}"
    else => "\{{self}}"
  }
}

// A choice or an optional phrase whose closing bracket hasn't been reached.
type Group {
  opened_at: Size,
  is_optional: Bool,
  // The branch that picks a phrase.
  entry: Size,
  // Where each phrase starts. Each but the first has a branch before it that leaves the group.
  starts: List<Size>,
}

pub fn Template.parse(source: Str) -> Template {
  claim if succeeds { is_phrase(source, result.steps, 0) }

  var steps = List<Step>(), groups = List<Group>(), at: Size = 0
  while at < source.size {
    invariant at <= source.size and ends_item(source.bytes[..at])
    invariant is_parsed(source.bytes[..at], steps, groups)

    wording_end = at + (source[at..].find_in(special) else source.size - at)
    spec earlier = steps
    steps.append(parse_wording(source[at..wording_end]))
    proof wording_is_parsed(source, at, wording_end, earlier, steps, groups)
    at = wording_end
    if at == source.size { break }

    spec (from, before, open) = (at, steps, groups)
    match source[at] {
      '\\' => {
        if at + 1 == source.size or not special.has(source[at + 1]) {
          fail SyntaxError.unexpected(at)
        }

        steps.push(:wording(source[at + 1..at + 2]))
        at += 1
        proof simple_item_is_parsed(source, from, at + 1, before, steps, groups)
      }
      '{' => {
        close = at + (source[at..].find('}') else fail SyntaxError.unclosed(at))
        steps.push(parse_blank(source[at + 1..close]) else fail SyntaxError.unknown_blank(at))
        at = close
        proof simple_item_is_parsed(source, from, at + 1, before, steps, groups)
      }
      '(' | '[' => {
        is_optional = source[at] == '['
        entry = steps.size
        groups.push(Group { opened_at: at, is_optional, entry, starts: [entry + 1] })
        steps.push(:branch([]))
      }
      '|' => {
        if groups.is_empty() { fail SyntaxError.unexpected(at) }
        steps.push(:branch([]))
        groups[groups.size - 1].starts.push(steps.size)
      }
      ')' | ']' => {
        group = groups.pop() else fail SyntaxError.unexpected(at)
        if group.is_optional != (source[at] == ']') { fail SyntaxError.unexpected(at) }
        proof starts_are_in_order(
          source.bytes[..at][group.opened_at + 1..],
          steps[group.entry + 1..],
          group.entry + 1,
          group.starts,
          [],
        )
        close_group(edit steps, group)
        proof closing_is_parsed(source, at, before, steps, open)
      }
      else => fail SyntaxError.unexpected(at)
    }

    at += 1
  }

  if groups.last() is some(group) { fail SyntaxError.unclosed(group.opened_at) }
  if can_avoid(steps, is_status) { fail SyntaxError.missing_status }
  if can_avoid(steps, is_reference) { fail SyntaxError.missing_reference }
  Template { steps }
}

fn parse_wording(wording: Str) -> List<Step> {
  proved require every byte in wording.bytes { not special.has(byte) }
  claim is_wording(wording, result)

  tokens.split(wording).map(token => Step.wording(token.key))
}

fn parse_blank(inside: Str) -> Step? {
  claim if result is some(step) { names_step(inside, step) }

  if inside.strip_prefix("status=") is some(name) { return :status(try Status.from_name(name)) }
  if inside.strip_prefix("reference:") is some(list) {
    return :blank(:grouped(try parse_grouping(list)))
  }

  if inside.strip_prefix("code:") is some(digits) {
    size = try Size.of(try digits.to_int())
    return if size > 0 { :blank(:detail(:code(size))) } else { none }
  }

  match inside {
    "fee=0" => :no_fee
    "cut" => :cut
    "reference" => :blank(:reference)
    "amount" => :blank(:amount)
    "fee" => :blank(:fee)
    "name" => :blank(:detail(:name))
    "person" => :blank(:detail(:person))
    "date" => :blank(:detail(:date))
    "time" => :blank(:detail(:time))
    "number" => :blank(:detail(:number))
    else => none
  }
}

fn parse_grouping(list: Str) -> Grouping? {
  claim if result is some(sizes) { lists_sizes(list, sizes) }

  var sizes = List<Size>()
  for digits in list.split(' ').list() { sizes.push(try Size.of(try digits.parse_digits(10))) }

  Grouping.of(sizes)
}

fn close_group(edit steps: List<Step>, group: Group) {
  proved require group.entry < steps.size and group.starts.size > 0
  proved require every at in 1..group.starts.size {
    group.entry + 1 < group.starts[at] <= steps.size
  }

  claim if succeeds { is_closed(steps, old steps, group) }
  claim if succeeds and goes_forward(old steps) and group.starts[0] == group.entry + 1 {
    goes_forward(steps)
  }

  // Whoever wrote "(fee PHP 5)" meant the parentheses as wording, and would never get a match.
  if not group.is_optional and group.starts.size == 1 {
    fail SyntaxError.needless_parentheses(group.opened_at)
  }

  end = steps.size
  for start in group.starts[1..] { steps[start - 1] = :branch([end]) }

  steps[group.entry] = :branch(if group.is_optional { group.starts + [end] } else { group.starts })
}

// Whether some way comes to a mark, or to the end of the steps, and passes none of the wanted ones.
fn can_avoid(steps: [Step], is_wanted: fn(Step) -> Bool) -> Bool {
  proved require goes_forward(steps)
  claim result == can_end_without(steps, is_wanted)

  var is_reached = List.filled(steps.size + 1, false)
  is_reached[0] = true
  for at, step in steps {
    invariant every to in 0..=steps.size {
      is_reached[to] == (to == 0 or any from in 0..at { leads_on(steps, from, to, is_wanted) })
    }

    if is_reached[at] and step is :cut { return true }
    if not is_reached[at] or is_wanted(step) { continue }
    if step is :branch(targets) {
      spec before = is_reached
      for done, target in targets {
        invariant every to in 0..=steps.size {
          is_reached[to] == (before[to] or targets[..done].has(to))
        }

        is_reached[target] = true
      }
    } else {
      is_reached[at + 1] = true
    }
  }

  is_reached[steps.size]
}
