// Finds every way in which a template could have produced a message.

part sequels, meaning, proofs/marks

import ./details { Message }
import ./endings
import ./halves
import ./notice { Notice, Pesos, Status }
import ./template { Blank, Step, Template, can_reach_without, is_reference, is_status }
import ./values

// What one way of matching has read so far.
data Facts {
  status: Status? = none,
  reference: Text? = none,
  amount: Pesos? = none,
  fee: Pesos? = none,
}

// A partial match, which has followed the steps before `step` over the tokens before `token`.
data Cursor {
  step: Size = 0,
  token: Size = 0,
  facts: Facts = Facts {},
  is_past_mark: Bool = false,
  // Whether its facts are only right if the message wasn't cut off, so that no mark lets it stop.
  must_be_whole: Bool = false,
  // The first token of its latest date, and whether it took a value from what could be a date's
  // year.
  date_start: Size? = none,
  takes_year: Bool = false,
}

pub data Attempt {
  // Each different thing that a complete match says.
  notices: List<Notice>,
  // Whether any of those matches takes no value from what could be a year.
  spares_years: Bool,
  // Whether such a match also follows the template to its end.
  spares_years_to_end: Bool,
  // How many tokens the longest match took, whether or not it was complete.
  progress: Size,
}

pub fn attempt(template: Template, message: Message) -> Attempt {
  claim every notice: Notice {
    result.notices.has(notice) == can_say(template, message, notice)
  }

  // A message that doesn't get to a mark is read just as if there were none.
  claim if not comes_to_mark(template, message) {
    every notice: Notice {
      result.notices.has(notice) == can_say_whole(template, message, notice)
    }
  } by {
    marks_ahead_change_nothing(template, message)
  }

  claim result.spares_years == can_spare_years(template, message)
  claim result.spares_years_to_end == can_spare_years_to_end(template, message)
  claim can_take(template, message, result.progress)
  claim every count: Size {
    if can_take(template, message, count) { count <= result.progress }
  }

  claim never panics

  cursors = explore(template, message)
  prove cursors.has(Cursor {})
  prove every cursor in cursors {
    if cursor.step == template.steps.size or cursor.is_past_mark {
      cursor.facts.status is not none and cursor.facts.reference is not none
    }
  } by {
    only_steps_give_facts(template, message, cursor)
  }

  complete = cursors.filter(cursor => is_complete(template, message, cursor))
  Attempt {
    notices: Set.of(complete.map(cursor => notice_of(cursor.facts))).keys(),
    spares_years: complete.any(cursor => not cursor.takes_year),
    spares_years_to_end: complete.any(
      cursor => not cursor.takes_year and cursor.step == template.steps.size
    ),
    progress: cursors.map(cursor => cursor.token).max() else panic("the first cursor is there"),
  }
}

// Ways that arrive at the same cursor are followed only once from there. Otherwise each optional
// phrase could double the work.
fn explore(template: Template, message: Message) -> List<Cursor> {
  claim every cursor in result { is_reachable(template, message, cursor) }
  claim every cursor: Cursor {
    if is_reachable(template, message, cursor) { result.has(cursor) }
  }

  var cursors: List<Cursor> = [Cursor {}], seen = Set<Cursor>(), done: Size = 0
  while done < cursors.size {
    // Once every cursor is done, this says that no move leads out of the list.
    invariant includes_moves(template, message, cursors[..done], cursors)
    invariant every cursor in seen { cursors.has(cursor) }

    nexts = moves(template, message, cursors[done])
    for at, next in nexts {
      invariant every cursor in cursors { is_reachable(template, message, cursor) }
      invariant every cursor in nexts[..at] { cursors.has(cursor) }

      if seen.add(next) { cursors.push(next) }
    }

    done += 1
  }

  prove every cursor: Cursor {
    if is_reachable(template, message, cursor) { cursors.has(cursor) }
  } by {
    nothing_is_missed(template, message, cursors, cursor)
  }

  cursors
}

// A match is complete when it uses up the template and the message, or the message is cut off.
fn is_complete(template: Template, message: Message, cursor: Cursor) -> Bool {
  claim result
    == (is_at_both_ends(template, message, cursor) or stops_early(template, message, cursor))

  match template.steps.get(cursor.step) {
    some(step) => is_cut_off(step, message, cursor)
    none => cursor.step == template.steps.size and cursor.token == message.tokens.size
  }
}

fn notice_of(facts: Facts) -> Notice {
  Notice {
    status: facts.status else panic("every way through a template has a status"),
    reference: facts.reference else panic("every way through a template has a reference"),
    amount: facts.amount,
    fee: facts.fee,
  }
}

// Whether the message may stop at this step, or partway through it.
fn is_cut_off(step: Step, message: Message, cursor: Cursor) -> Bool {
  if not cursor.is_past_mark or cursor.must_be_whole { return false }
  if cursor.token != message.tokens.size { return is_partway(step, message, cursor) }
  step is :wording(_) | :blank(_) or is_choice(step)
}

// Whether the rest of the message is the start of a word, a number or a value that the step takes.
fn is_partway(step: Step, message: Message, cursor: Cursor) -> Bool {
  (known, at) = (cursor.facts, cursor.token)
  match step {
    :wording(key) => endings.stops_in_wording(message, at, key)
    :blank(:reference) =>
      known.reference is some(same) and endings.stops_in_same_reference(message, at, same)
    :blank(:grouped(sizes)) =>
      known.reference is some(same) and endings.stops_in_same_groups(message, at, sizes, same)
    :blank(:amount) => endings.stops_in_sum(message, at, known.amount)
    :blank(:fee) => endings.stops_in_sum(message, at, known.fee)
    :blank(:detail(:number)) => endings.stops_in_number(message, at)
    else => false
  }
}

fn is_choice(step: Step) -> Bool { step is :branch(targets) and targets.size > 1 }

// Whether the blank would give a new value, of which the message may have only the start.
fn may_be_cut_short(blank: Blank, message: Message, cursor: Cursor) -> Bool {
  (known, at) = (cursor.facts, cursor.token)
  match blank {
    :reference | :grouped(_) =>
      known.reference is none and endings.may_be_short_reference(message, at)
    :amount => known.amount is none and endings.may_be_short_sum(message, at)
    :fee => known.fee is none and endings.may_be_short_sum(message, at)
    :detail(_) => false
  }
}

// Returns the cursors that are one step on from this one.
fn moves(template: Template, message: Message, cursor: Cursor) -> List<Cursor> {
  claim every to: Cursor { result.has(to) == is_move(template, message, cursor, to) }

  step = template.steps.get(cursor.step) else return []
  var next = Cursor { ..cursor, step: cursor.step + 1 }
  match step {
    :branch(targets) => {
      // A message that's cut off before a choice doesn't get the `{fee=0}` of any of its phrases.
      may_stop_here = cursor.is_past_mark and cursor.token == message.tokens.size
      if may_stop_here and is_choice(step) { next.must_be_whole = true }
      targets.map(target => Cursor { ..next, step: target })
    }
    :wording(key) => {
      is_next = cursor.token < message.tokens.size and message.tokens[cursor.token].key == key
      if is_next { [Cursor { ..next, token: cursor.token + 1 }] } else { [] }
    }
    :status(status) => record(next, Facts { status }, cursor.token)
    :no_fee => record(next, Facts { fee: 0 }, cursor.token)
    :cut => [Cursor { ..next, is_past_mark: true }]
    :blank(blank) => {
      // "PHP 1" may be what's left of "PHP 15", so after a mark it's never taken for the sum.
      if may_be_cut_short(blank, message, cursor) {
        if cursor.is_past_mark { return [] }
        next.must_be_whole = true
      }

      if blank is :detail(:date) { next.date_start = cursor.token }
      if is_year(blank, message, cursor) { next.takes_year = true }
      fill(blank, message, next)
    }
  }
}

// Whether the blank's whole value would be what the date before it could take as its year.
fn is_year(blank: Blank, message: Message, cursor: Cursor) -> Bool {
  at = cursor.token
  if not (cursor.date_start is some(start) and message.is_year_of(start, at)) { return false }
  match blank {
    :amount | :fee => true
    :reference => values.reference_at(message.tokens, at)?.end == at + 1
    :grouped(_) | :detail(_) => false
  }
}

fn fill(blank: Blank, message: Message, cursor: Cursor) -> List<Cursor> {
  at = cursor.token
  match blank {
    :reference => {
      found = values.reference_at(message.tokens, at) else return []
      record(cursor, Facts { reference: found.text }, found.end)
    }
    :grouped(sizes) => {
      found = values.grouped_reference_at(message.tokens, at, sizes) else return []
      record(cursor, Facts { reference: found.text }, found.end)
    }
    :amount => {
      amount = values.pesos_at(message.tokens, at) else return []
      record(cursor, Facts { amount }, at + 1)
    }
    :fee => {
      fee = values.pesos_at(message.tokens, at) else return []
      record(cursor, Facts { fee }, at + 1)
    }
    :detail(detail) => message.ends_of(detail, at).map(end => Cursor { ..cursor, token: end })
  }
}

// A message may repeat a value, but a way of matching ends here if the two differ.
fn record(cursor: Cursor, found: Facts, end: Size) -> List<Cursor> {
  claim every to: Cursor {
    result.has(to)
      == (to == Cursor { ..cursor, token: end, facts: to.facts }
        and learns(cursor.facts, found, to.facts))
  }

  known = cursor.facts
  agrees = can_agree(known.status, found.status)
    and can_agree(known.reference, found.reference)
    and can_agree(known.amount, found.amount)
    and can_agree(known.fee, found.fee)
  if not agrees { return [] }

  facts = Facts {
    status: known.status else found.status,
    reference: known.reference else found.reference,
    amount: known.amount else found.amount,
    fee: known.fee else found.fee,
  }

  [Cursor { ..cursor, token: end, facts }]
}

fn can_agree<T: Equal>(a: T?, b: T?) -> Bool { a is none or b is none or a == b }
