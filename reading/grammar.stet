// Defines which steps a template's text stands for, for the claims. Nothing here runs.
//
// Each function takes a piece of the text and a run of the steps. A branch names its targets by
// their positions in the whole template, so `first` is the position of the run's first step.

part of template

// Whether all of the text is a row of items, and the steps are theirs, in order.
pub spec fn is_phrase(text: [u8], steps: [Step], first: Int) -> Bool {
  decreases (text.size, 1)

  if text.is_empty() { return steps.is_empty() }
  any cut in 0..text.size {
    any count in 0..=steps.size {
      is_phrase(text[..cut], steps[..count], first)
        and (ends_item(text[..cut]) or special.has(text[cut]))
        and (is_simple(text[cut..], steps[count..])
          or is_group(text[cut..], steps[count..], first + count))
    }
  }
}

// Wording runs on to the next special character, so it's never cut inside a word.
spec fn ends_item(text: [u8]) -> Bool { text.is_empty() or special.has(text[text.size - 1]) }

spec fn is_simple(text: [u8], steps: [Step]) -> Bool {
  is_wording(text, steps) or is_escape(text, steps) or is_blank(text, steps)
}

spec fn is_wording(text: [u8], steps: [Step]) -> Bool {
  (every byte in text { not special.has(byte) }) and any wording: Text {
    any found: List<Token> {
      wording == text
        and tokens.are_tokens_of(found, wording)
        and steps.size == found.size
        and every at, token in found { steps[at] == :wording(token.key) }
    }
  }
}

spec fn is_escape(text: [u8], steps: [Step]) -> Bool {
  text.size == 2
    and text[0] == '\\'
    and special.has(text[1])
    and steps.size == 1
    and steps[0] is :wording(key)
    and key == text[1..]
}

spec fn is_blank(text: [u8], steps: [Step]) -> Bool {
  text.size >= 2
    and text[0] == '{'
    and text[text.size - 1] == '}'
    and steps.size == 1
    and names_step(text[1..text.size - 1], steps[0])
}

spec fn names_step(name: [u8], step: Step) -> Bool {
  match step {
    :status(status) => name == "status=".bytes + status.name.bytes
    :no_fee => name == "fee=0"
    :cut => name == "cut"
    :blank(:reference) => name == "reference"
    :blank(:grouped(sizes)) =>
      name.size >= 10 and name[..10] == "reference:" and lists_sizes(name[10..], sizes)
    :blank(:amount) => name == "amount"
    :blank(:fee) => name == "fee"
    :blank(:detail(:name)) => name == "name"
    :blank(:detail(:person)) => name == "person"
    :blank(:detail(:date)) => name == "date"
    :blank(:detail(:time)) => name == "time"
    :blank(:detail(:number)) => name == "number"
    :blank(:detail(:code(size))) =>
      size > 0 and name.size >= 5 and name[..5] == "code:" and parsed_int(name[5..]) == size
    :wording(_) | :branch(_) => false
  }
}

// Whether the text is just these numbers, with a single space between each two.
spec fn lists_sizes(text: [u8], sizes: [Size]) -> Bool {
  numbers = text.parts(' ')
  numbers.size == sizes.size and every at, size in sizes { numbers[at].parse_digits(10) == size }
}

// A group is a branch to the start of each of its phrases. If it's optional, that branch can also
// go straight to its end.
spec fn is_group(text: [u8], steps: [Step], first: Int) -> Bool {
  decreases (text.size, 0)

  if text.size < 2 or steps.is_empty() { return false }
  :branch(targets) = steps[0] else return false

  end = first + steps.size
  inside = text[1..text.size - 1]
  if text[0] == '(' and text[text.size - 1] == ')' {
    targets.size > 1 and are_phrases(inside, steps[1..], first + 1, targets, [end])
  } else if text[0] == '[' and text[text.size - 1] == ']' {
    targets.last() == end
      and are_phrases(inside, steps[1..], first + 1, targets[..targets.size - 1], [end])
  } else {
    false
  }
}

// Whether the text is phrases with bars between them, whose steps begin at `starts`. Each bar is a
// branch to `exits`, so that one phrase never runs on into the next.
spec fn are_phrases(text: [u8], steps: [Step], first: Int, starts: [Size], exits: [Int]) -> Bool {
  decreases (text.size, 2)

  start = starts.last() else return false
  if starts.size == 1 { return start == first and is_phrase(text, steps, first) }

  count = start - first
  0 < count <= steps.size and is_branch(steps[count - 1], exits) and any bar in 0..text.size {
    text[bar] == '|'
      and are_phrases(text[..bar], steps[..count - 1], first, starts[..starts.size - 1], exits)
      and is_phrase(text[bar + 1..], steps[count..], start)
  }
}

spec fn is_branch(step: Step, exits: [Int]) -> Bool {
  step is :branch(targets)
    and targets.size == exits.size
    and every at, exit in exits { targets[at] == exit }
}

// Whether some way comes to a mark or to the end without passing a wanted step.
spec fn can_end_without(steps: [Step], is_wanted: fn(Step) -> Bool) -> Bool {
  can_reach_without(steps, steps.size, is_wanted)
    or any at, step in steps { step is :cut and can_reach_without(steps, at, is_wanted) }
}

// Whether some way from the first step arrives at step `to` without passing a wanted one.
pub spec fn can_reach_without(steps: [Step], to: Int, is_wanted: fn(Step) -> Bool) -> Bool {
  decreases to

  to == 0 or any from in 0..min(to, steps.size) {
    can_reach_without(steps, from, is_wanted)
      and not is_wanted(steps[from])
      and leads_to(steps[from], from, to)
  }
}

spec fn leads_to(step: Step, from: Int, to: Int) -> Bool {
  if step is :branch(targets) {
    any target in targets { target == to }
  } else {
    to == from + 1
  }
}
