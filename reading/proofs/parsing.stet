// Shows that the parser follows the grammar, by saying what it has built partway through a text.

part of template

// Whether the steps are right for the text so far, in which these groups are still open. Their
// branches have no targets yet.
spec fn is_parsed(text: [u8], steps: [Step], groups: [Group]) -> Bool {
  decreases groups.size

  group = groups.last() else return is_phrase(text, steps, 0)
  (at, entry) = (group.opened_at, group.entry)
  at < text.size
    and text[at] == (if group.is_optional { '[' } else { '(' })
    and entry < steps.size
    and is_parsed(text[..at], steps[..entry], groups[..groups.size - 1])
    and are_phrases(text[at + 1..], steps[entry + 1..], entry + 1, group.starts, [])
}

proof fn starts_are_in_order(text: [u8], steps: [Step], first: Int, starts: [Size], exits: [Int]) {
  require are_phrases(text, steps, first, starts, exits)
  claim starts.size > 0 and starts[0] == first
  claim every at in 1..starts.size { first < starts[at] <= first + steps.size }
  decreases starts.size

  if starts.size > 1 {
    count = starts[starts.size - 1] - first
    prove every bar in 0..text.size {
      if are_phrases(text[..bar], steps[..count - 1], first, starts[..starts.size - 1], exits) {
        starts[0] == first
          and every at in 1..starts.size { first < starts[at] <= first + steps.size }
      }
    } by {
      starts_are_in_order(text[..bar], steps[..count - 1], first, starts[..starts.size - 1], exits)
    }
  }
}

// Whether `closed` is `open`, with a branch to `end` before each start but the first.
spec fn has_exits(closed: [Step], open: [Step], first: Int, starts: [Size], end: Int) -> Bool {
  closed.size == open.size and every at in 0..open.size {
    if any i in 1..starts.size { starts[i] == first + at + 1 } {
      is_branch(closed[at], [end])
    } else {
      closed[at] == open[at]
    }
  }
}

proof fn exits_close_phrases(
  text: [u8],
  open: [Step],
  closed: [Step],
  first: Int,
  starts: [Size],
  end: Int,
) {
  require are_phrases(text, open, first, starts, [])
  require has_exits(closed, open, first, starts, end)
  claim are_phrases(text, closed, first, starts, [end])
  decreases starts.size

  if starts.size > 1 {
    start = starts[starts.size - 1]
    count = start - first
    earlier = starts[..starts.size - 1]
    prove every bar in 0..text.size {
      if text[bar] == '|'
          and are_phrases(text[..bar], open[..count - 1], first, earlier, [])
          and is_phrase(text[bar + 1..], open[count..], start) {
        are_phrases(text, closed, first, starts, [end])
      }
    } by {
      starts_are_in_order(text[..bar], open[..count - 1], first, earlier, [])
      exits_close_phrases(text[..bar], open[..count - 1], closed[..count - 1], first, earlier, end)
    }
  }
}

// Whether `closed` is `open`, with the targets of this group's branches filled in.
spec fn is_closed(closed: [Step], open: [Step], group: Group) -> Bool {
  first = group.entry + 1
  closed.size == open.size
    and first <= open.size
    and closed[..group.entry] == open[..group.entry]
    and has_exits(closed[first..], open[first..], first, group.starts, open.size)
    and closed[group.entry] is :branch(targets)
    and if group.is_optional {
      targets.last() == open.size and targets[..targets.size - 1] == group.starts
    } else {
      targets.size > 1 and targets == group.starts
    }
}

// ---- One lemma for each thing that the parser can meet ----

proof fn wording_is_parsed(
  source: [u8],
  from: Int,
  to: Int,
  before: [Step],
  steps: [Step],
  groups: [Group],
) {
  require 0 <= from <= to <= source.size, before.is_prefix_of(steps)
  require ends_item(source[..from]), is_parsed(source[..from], before, groups)
  require is_wording(source[from..to], steps[before.size..])
  claim is_parsed(source[..to], steps, groups)
}

proof fn simple_item_is_parsed(
  source: [u8],
  from: Int,
  to: Int,
  before: [Step],
  steps: [Step],
  groups: [Group],
) {
  require 0 <= from < to <= source.size, before.is_prefix_of(steps)
  require is_parsed(source[..from], before, groups)
  require ends_item(source[..from]) or special.has(source[from])
  require is_simple(source[from..to], steps[before.size..])
  claim is_parsed(source[..to], steps, groups)
}

proof fn closing_is_parsed(source: [u8], at: Int, before: [Step], steps: [Step], open: [Group]) {
  require 0 <= at < source.size, open.size > 0, is_parsed(source[..at], before, open)

  group = open[open.size - 1]

  require is_closed(steps, before, group)
  require source[at] == if group.is_optional { ']' } else { ')' }

  claim is_parsed(source[..at + 1], steps, open[..open.size - 1])

  (from, first) = (group.opened_at, group.entry + 1)
  exits_close_phrases(
    source[..at][from + 1..],
    before[first..],
    steps[first..],
    first,
    group.starts,
    steps.size,
  )
}

// ---- The ways through the steps ----

spec fn goes_forward(steps: [Step]) -> Bool {
  every at, step in steps {
    if step is :branch(targets) {
      every target in targets { at < target <= steps.size }
    }
  }
}

spec fn leads_on(steps: [Step], from: Int, to: Int, is_wanted: fn(Step) -> Bool) -> Bool {
  0 <= from < steps.size
    and can_reach_without(steps, from, is_wanted)
    and not is_wanted(steps[from])
    and leads_to(steps[from], from, to)
}
