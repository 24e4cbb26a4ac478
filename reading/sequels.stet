// Follows a template past the end of a message, to find what the partner may have gone on to write.

part of matching

// A way that has used up the message, and followed the steps before `step`. A blank that the
// message didn't finish could hold any of several values, so it adds nothing to the facts.
data Sequel { step: Size, facts: Facts }

// Whether the message could be the start of a notice that lacks one of these values. Marks make no
// difference, since the gateway doesn't know where they are.
pub fn leaves_in_doubt(template: Template, message: Message, notice: Notice) -> Bool {
  claim result == can_go_on_otherwise(template, message, notice)
  claim never panics

  sequels(template, message).any(sequel => {
    sequel.step == template.steps.size and not has_values(sequel.facts, notice)
  })
}

fn has_values(facts: Facts, notice: Notice) -> Bool {
  facts.status == notice.status
    and facts.reference == notice.reference
    and (notice.amount is none or facts.amount == notice.amount)
    and (notice.fee is none or facts.fee == notice.fee)
}

fn sequels(template: Template, message: Message) -> List<Sequel> {
  claim every sequel in result { is_sequel(template, message, sequel) }
  claim every sequel: Sequel {
    if is_sequel(template, message, sequel) { result.has(sequel) }
  }

  var found = explore(template, message).filter_map(cursor => sequel_at(template, message, cursor))

  var seen = Set<Sequel>(), done: Size = 0
  while done < found.size {
    invariant every sequel: Sequel {
      if is_first_sequel(template, message, sequel) { found.has(sequel) }
    }

    invariant includes_unseen_moves(template, found[..done], found)
    invariant every sequel in seen { found.has(sequel) }

    nexts = unseen_moves(template, found[done])
    for at, next in nexts {
      invariant every sequel in found { is_sequel(template, message, sequel) }
      invariant every sequel in nexts[..at] { found.has(sequel) }

      if seen.add(next) { found.push(next) }
    }

    done += 1
  }

  prove every sequel: Sequel {
    if is_sequel(template, message, sequel) { found.has(sequel) }
  } by {
    no_sequel_is_missed(template, message, found, sequel)
  }

  found
}

fn sequel_at(template: Template, message: Message, cursor: Cursor) -> Sequel? {
  if not runs_out(try template.steps.get(cursor.step), message, cursor) { return none }
  Sequel { step: cursor.step, facts: cursor.facts }
}

// Whether the message could stop at this step, or partway through it.
fn runs_out(step: Step, message: Message, cursor: Cursor) -> Bool {
  at = cursor.token
  at == message.tokens.size or is_partway(step, message, cursor) or match step {
    :wording(key) => halves.is_half_wording(message, at, key)
    :blank(:detail(detail)) => halves.is_half_detail(message, at, detail)
    :blank(:reference) => cursor.facts.reference is none and halves.is_half_reference(message, at)
    :blank(:grouped(sizes)) =>
      cursor.facts.reference is none and halves.is_half_groups(message, at, sizes)
    else => false
  }
}

// The partner could have written whatever the next step takes, if that agrees with the facts.
fn unseen_moves(template: Template, from: Sequel) -> List<Sequel> {
  claim every to: Sequel { result.has(to) == is_unseen_move(template, from, to) }

  step = template.steps.get(from.step) else return []
  known = from.facts
  var next = Sequel { ..from, step: from.step + 1 }
  match step {
    :branch(targets) => return targets.map(target => Sequel { ..from, step: target })
    :status(status) => {
      if not can_agree(known.status, status) { return [] }
      next.facts.status = status
    }
    :no_fee => {
      if not can_agree(known.fee, 0) { return [] }
      next.facts.fee = 0
    }
    :blank(:grouped(sizes)) => {
      if known.reference is some(same) and not values.fills_groups(same, sizes) { return [] }
    }
    :wording(_) | :blank(_) | :cut => {}
  }

  [next]
}
