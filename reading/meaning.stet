// Defines what it means for a template to match, for the claims. Nothing here runs.

part of matching

// Whether some way through the whole template takes the whole message, and reads these values.
pub spec fn can_say(template: Template, message: Message, notice: Notice) -> Bool {
  any last: Cursor {
    last.step == template.steps.size
      and last.token == message.tokens.size
      and last.facts.status == notice.status
      and last.facts.reference == notice.reference
      and last.facts.amount == notice.amount
      and last.facts.fee == notice.fee
      and is_reachable(template, message, last)
  }
}

// Whether some way through the start of the template takes just this many of the first tokens.
pub spec fn can_take(template: Template, message: Message, count: Size) -> Bool {
  any cursor: Cursor {
    cursor.token == count and is_reachable(template, message, cursor)
  }
}

spec fn is_reachable(template: Template, message: Message, to: Cursor) -> Bool {
  decreases to.step

  to == Cursor {} or any from: Cursor {
    from.step < to.step
      and is_move(template, message, from, to)
      and is_reachable(template, message, from)
  }
}

// A token is passed only by wording that equals it, or by a blank that it fits.
spec fn is_move(template: Template, message: Message, from: Cursor, to: Cursor) -> Bool {
  if from.step >= template.steps.size { return false }
  step = template.steps[from.step]
  if step is not :branch(_) and to.step != from.step + 1 { return false }

  at = from.token
  match step {
    :branch(targets) => targets.has(to.step) and to.token == at and to.facts == from.facts
    :wording(key) => {
      at < message.tokens.size
        and message.tokens[at].key == key
        and to.token == at + 1
        and to.facts == from.facts
    }
    :status(status) => to.token == at and learns(from.facts, Facts { status }, to.facts)
    :no_fee => to.token == at and learns(from.facts, Facts { fee: 0 }, to.facts)
    :cut => to.token == at and to.facts == from.facts
    :blank(:reference) => {
      to.facts.reference is some(reference)
        and values.is_reference_at(message.tokens, at, to.token, reference)
        and learns(from.facts, Facts { reference }, to.facts)
    }
    :blank(:grouped(sizes)) => {
      to.facts.reference is some(reference)
        and values.is_grouped_reference_at(message.tokens, at, to.token, sizes, reference)
        and learns(from.facts, Facts { reference }, to.facts)
    }
    :blank(:amount) => {
      to.facts.amount is some(amount)
        and values.is_sum_at(message.tokens, at, amount)
        and to.token == at + 1
        and learns(from.facts, Facts { amount }, to.facts)
    }
    :blank(:fee) => {
      to.facts.fee is some(fee)
        and values.is_sum_at(message.tokens, at, fee)
        and to.token == at + 1
        and learns(from.facts, Facts { fee }, to.facts)
    }
    :blank(:detail(detail)) => message.fits(detail, at, to.token) and to.facts == from.facts
  }
}

// Nothing that was read is lost or overwritten, and nothing else appears.
spec fn learns(known: Facts, found: Facts, both: Facts) -> Bool {
  holds_both(known.status, found.status, both.status)
    and holds_both(known.reference, found.reference, both.reference)
    and holds_both(known.amount, found.amount, both.amount)
    and holds_both(known.fee, found.fee, both.fee)
}

spec fn holds_both<T: Exact + Equal>(a: T?, b: T?, both: T?) -> Bool {
  (a is none or both == a) and (b is none or both == b) and (both == a or both == b)
}

spec fn includes_moves(
  template: Template,
  message: Message,
  done: [Cursor],
  all: [Cursor],
) -> Bool {
  every from in done {
    every to: Cursor {
      if is_move(template, message, from, to) { all.has(to) }
    }
  }
}

proof fn nothing_is_missed(template: Template, message: Message, all: [Cursor], to: Cursor) {
  require all.has(Cursor {}), includes_moves(template, message, all, all)
  claim if is_reachable(template, message, to) { all.has(to) }
  decreases to.step

  prove every from: Cursor {
    if from.step < to.step and is_reachable(template, message, from) { all.has(from) }
  } by {
    nothing_is_missed(template, message, all, from)
  }
}

proof fn only_steps_give_facts(template: Template, message: Message, to: Cursor) {
  require is_reachable(template, message, to)
  claim if to.facts.status is none { can_reach_without(template.steps, to.step, is_status) }
  claim if to.facts.reference is none { can_reach_without(template.steps, to.step, is_reference) }
  decreases to.step

  prove every from: Cursor {
    if from.step < to.step and is_reachable(template, message, from) {
      (from.facts.status is not none or can_reach_without(template.steps, from.step, is_status))
        and (from.facts.reference is not none
          or can_reach_without(template.steps, from.step, is_reference))
    }
  } by {
    only_steps_give_facts(template, message, from)
  }
}
