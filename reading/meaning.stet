// Defines what it means for a template to match, for the claims. Nothing here runs.

part of matching

// Whether some way through the template accounts for the whole message, and reads these values.
pub spec fn can_say(template: Template, message: Message, notice: Notice) -> Bool {
  any last: Cursor {
    (is_at_both_ends(template, message, last) or stops_early(template, message, last))
      and says(last.facts, notice)
      and is_reachable(template, message, last)
  }
}

// Whether some such way takes no value from what could be a year.
pub spec fn can_spare_years(template: Template, message: Message) -> Bool {
  any last: Cursor {
    (is_at_both_ends(template, message, last) or stops_early(template, message, last))
      and not last.takes_year
      and is_reachable(template, message, last)
  }
}

// The same, for a way that doesn't stop early.
pub spec fn can_spare_years_to_end(template: Template, message: Message) -> Bool {
  any last: Cursor {
    is_at_both_ends(template, message, last)
      and not last.takes_year
      and is_reachable(template, message, last)
  }
}

spec fn is_at_both_ends(template: Template, message: Message, last: Cursor) -> Bool {
  last.step == template.steps.size and last.token == message.tokens.size
}

spec fn says(facts: Facts, notice: Notice) -> Bool {
  facts.status == notice.status
    and facts.reference == notice.reference
    and facts.amount == notice.amount
    and facts.fee == notice.fee
}

// After a mark, the message may have nothing left for the next step, or just the start of it.
spec fn stops_early(template: Template, message: Message, last: Cursor) -> Bool {
  if not last.is_past_mark or last.must_be_whole { return false }
  if last.step >= template.steps.size { return false }

  (known, at) = (last.facts, last.token)
  is_used_up = at == message.tokens.size
  match template.steps[last.step] {
    :status(_) | :no_fee | :cut => false
    :branch(targets) => is_used_up and targets.size > 1
    :wording(key) => is_used_up or endings.is_part_of_wording(message, at, key)
    :blank(blank) => is_used_up or match blank {
      :reference =>
        known.reference is some(same) and endings.is_part_of_reference(message, at, same)
      :grouped(sizes) =>
        known.reference is some(same) and endings.is_part_of_groups(message, at, sizes, same)
      :amount => endings.is_part_of_any_sum(message, at, known.amount)
      :fee => endings.is_part_of_any_sum(message, at, known.fee)
      :detail(detail) => detail is :number and endings.is_part_of_number(message, at)
    }
  }
}

// The same, for a way that goes to the template's end and takes no notice of marks.
pub spec fn can_say_whole(template: Template, message: Message, notice: Notice) -> Bool {
  any last: Cursor {
    is_at_both_ends(template, message, last)
      and says(last.facts, notice)
      and is_plainly_reachable(template, message, last)
  }
}

pub spec fn comes_to_mark(template: Template, message: Message) -> Bool {
  any cursor: Cursor {
    template.steps.get(cursor.step) is some(:cut)
      and is_plainly_reachable(template, message, cursor)
  }
}

spec fn is_plainly_reachable(template: Template, message: Message, to: Cursor) -> Bool {
  decreases to.step

  to == Cursor {} or any from: Cursor {
    from.step < to.step
      and follows_step(template, message, from, to)
      and is_plainly_reachable(template, message, from)
  }
}

// Whether some way through the start of the template takes just this many of the first tokens.
pub spec fn can_take(template: Template, message: Message, count: Size) -> Bool {
  any cursor: Cursor {
    cursor.token == count and is_reachable(template, message, cursor)
  }
}

spec fn is_reachable(template: Template, message: Message, to: Cursor) -> Bool {
  decreases to.step

  to == Cursor {} or any from: Cursor {
    from.step < to.step
      and is_move(template, message, from, to)
      and is_reachable(template, message, from)
  }
}

// A value that may have been cut short is never read after a mark, nor by a way that stops early.
spec fn is_move(template: Template, message: Message, from: Cursor, to: Cursor) -> Bool {
  if not follows_step(template, message, from, to) { return false }

  step = template.steps[from.step]
  not (from.is_past_mark and may_give_short_value(step, message, from))
    and to.is_past_mark == (from.is_past_mark or step is :cut)
    and to.must_be_whole
      == (from.must_be_whole
        or may_give_short_value(step, message, from)
        or is_guess(step, message, from))
    and (if step is :blank(:detail(:date)) {
      to.date_start == from.token
    } else {
      to.date_start == from.date_start
    })
    and to.takes_year == (from.takes_year or is_from_year(step, message, from, to))
}

spec fn is_from_year(step: Step, message: Message, from: Cursor, to: Cursor) -> Bool {
  step is :blank(:reference | :amount | :fee)
    and to.token == from.token + 1
    and from.date_start is some(start)
    and message.could_be_year(start, from.token)
}

// Whether the step would give a new value, of which the message may have only the start.
spec fn may_give_short_value(step: Step, message: Message, from: Cursor) -> Bool {
  (known, at) = (from.facts, from.token)
  match step {
    :blank(:reference | :grouped(_)) =>
      known.reference is none and endings.is_part_of_any_reference(message, at)
    :blank(:amount) => known.amount is none and endings.is_part_of_any_sum(message, at, none)
    :blank(:fee) => known.fee is none and endings.is_part_of_any_sum(message, at, none)
    else => false
  }
}

// Whether the way makes a choice that the message may have been cut off before.
spec fn is_guess(step: Step, message: Message, from: Cursor) -> Bool {
  from.is_past_mark
    and from.token == message.tokens.size
    and step is :branch(targets)
    and targets.size > 1
}

// A token is passed only by wording that equals it, or by a blank that it fits.
spec fn follows_step(template: Template, message: Message, from: Cursor, to: Cursor) -> Bool {
  if from.step >= template.steps.size { return false }
  step = template.steps[from.step]
  if step is not :branch(_) and to.step != from.step + 1 { return false }

  at = from.token
  match step {
    :branch(targets) => targets.has(to.step) and to.token == at and to.facts == from.facts
    :wording(key) => {
      at < message.tokens.size
        and message.tokens[at].key == key
        and to.token == at + 1
        and to.facts == from.facts
    }
    :status(status) => to.token == at and learns(from.facts, Facts { status }, to.facts)
    :no_fee => to.token == at and learns(from.facts, Facts { fee: 0 }, to.facts)
    :cut => to.token == at and to.facts == from.facts
    :blank(:reference) => {
      to.facts.reference is some(reference)
        and values.is_reference_at(message.tokens, at, to.token, reference)
        and learns(from.facts, Facts { reference }, to.facts)
    }
    :blank(:grouped(sizes)) => {
      to.facts.reference is some(reference)
        and values.is_grouped_reference_at(message.tokens, at, to.token, sizes, reference)
        and learns(from.facts, Facts { reference }, to.facts)
    }
    :blank(:amount) => {
      to.facts.amount is some(amount)
        and values.is_sum_at(message.tokens, at, amount)
        and to.token == at + 1
        and learns(from.facts, Facts { amount }, to.facts)
    }
    :blank(:fee) => {
      to.facts.fee is some(fee)
        and values.is_sum_at(message.tokens, at, fee)
        and to.token == at + 1
        and learns(from.facts, Facts { fee }, to.facts)
    }
    :blank(:detail(detail)) => message.fits(detail, at, to.token) and to.facts == from.facts
  }
}

// Nothing that was read is lost or overwritten, and nothing else appears.
spec fn learns(known: Facts, found: Facts, both: Facts) -> Bool {
  holds_both(known.status, found.status, both.status)
    and holds_both(known.reference, found.reference, both.reference)
    and holds_both(known.amount, found.amount, both.amount)
    and holds_both(known.fee, found.fee, both.fee)
}

spec fn holds_both<T: Exact + Equal>(a: T?, b: T?, both: T?) -> Bool {
  (a is none or both == a) and (b is none or both == b) and (both == a or both == b)
}

spec fn includes_moves(
  template: Template,
  message: Message,
  done: [Cursor],
  all: [Cursor],
) -> Bool {
  every from in done {
    every to: Cursor {
      if is_move(template, message, from, to) { all.has(to) }
    }
  }
}

proof fn nothing_is_missed(template: Template, message: Message, all: [Cursor], to: Cursor) {
  require all.has(Cursor {}), includes_moves(template, message, all, all)
  claim if is_reachable(template, message, to) { all.has(to) }
  decreases to.step

  prove every from: Cursor {
    if from.step < to.step and is_reachable(template, message, from) { all.has(from) }
  } by {
    nothing_is_missed(template, message, all, from)
  }
}

proof fn only_steps_give_facts(template: Template, message: Message, to: Cursor) {
  require is_reachable(template, message, to)
  claim if to.facts.status is none { can_reach_without(template.steps, to.step, is_status) }
  claim if to.facts.reference is none { can_reach_without(template.steps, to.step, is_reference) }
  claim if to.is_past_mark {
    to.facts.status is not none and to.facts.reference is not none
  }

  decreases to.step

  prove every from: Cursor {
    if from.step < to.step and is_reachable(template, message, from) {
      (from.facts.status is not none or can_reach_without(template.steps, from.step, is_status))
        and (from.facts.reference is not none
          or can_reach_without(template.steps, from.step, is_reference))
        and if from.is_past_mark {
          from.facts.status is not none and from.facts.reference is not none
        }
    }
  } by {
    only_steps_give_facts(template, message, from)
  }
}

// ---- What a message could be the start of ----

pub spec fn can_go_on_otherwise(template: Template, message: Message, notice: Notice) -> Bool {
  any last: Sequel {
    last.step == template.steps.size
      and is_sequel(template, message, last)
      and lacks_value(last.facts, notice)
  }
}

spec fn lacks_value(facts: Facts, notice: Notice) -> Bool {
  facts.status != notice.status
    or facts.reference != notice.reference
    or (notice.amount is some(amount) and facts.amount != amount)
    or (notice.fee is some(fee) and facts.fee != fee)
}

spec fn is_sequel(template: Template, message: Message, to: Sequel) -> Bool {
  decreases to.step

  is_first_sequel(template, message, to) or any from: Sequel {
    from.step < to.step
      and is_unseen_move(template, from, to)
      and is_sequel(template, message, from)
  }
}

// Where the message could stop is taken from the code, and is only tested.
spec fn is_first_sequel(template: Template, message: Message, to: Sequel) -> Bool {
  any cursor: Cursor {
    is_reachable(template, message, cursor) and sequel_at(template, message, cursor) == to
  }
}

spec fn is_unseen_move(template: Template, from: Sequel, to: Sequel) -> Bool {
  if from.step >= template.steps.size { return false }
  step = template.steps[from.step]
  if step is not :branch(_) and to.step != from.step + 1 { return false }

  match step {
    :branch(targets) => targets.has(to.step) and to.facts == from.facts
    :status(status) => learns(from.facts, Facts { status }, to.facts)
    :no_fee => learns(from.facts, Facts { fee: 0 }, to.facts)
    :blank(:grouped(sizes)) if from.facts.reference is some(same) =>
      values.fills_groups(same, sizes) and to.facts == from.facts
    else => to.facts == from.facts
  }
}

spec fn includes_unseen_moves(template: Template, done: [Sequel], all: [Sequel]) -> Bool {
  every from in done {
    every to: Sequel {
      if is_unseen_move(template, from, to) { all.has(to) }
    }
  }
}

proof fn no_sequel_is_missed(template: Template, message: Message, all: [Sequel], to: Sequel) {
  require every first: Sequel {
    if is_first_sequel(template, message, first) { all.has(first) }
  }

  require includes_unseen_moves(template, all, all)
  claim if is_sequel(template, message, to) { all.has(to) }
  decreases to.step

  prove every from: Sequel {
    if from.step < to.step and is_sequel(template, message, from) { all.has(from) }
  } by {
    no_sequel_is_missed(template, message, all, from)
  }
}
