// Shows that a mark changes nothing for a message that doesn't get to it.

part of matching

proof fn marks_ahead_change_nothing(template: Template, message: Message) {
  require not comes_to_mark(template, message)
  claim every notice: Notice {
    can_say(template, message, notice) == can_say_whole(template, message, notice)
  }

  prove every to: Cursor {
    if is_reachable(template, message, to) {
      not to.is_past_mark and is_plainly_reachable(template, message, to)
    }
  } by {
    no_way_is_added(template, message, to)
  }

  prove every to: Cursor {
    if is_plainly_reachable(template, message, to) { has_like_way(template, message, to) }
  } by {
    no_way_is_lost(template, message, to)
  }
}

proof fn no_way_is_added(template: Template, message: Message, to: Cursor) {
  require not comes_to_mark(template, message), is_reachable(template, message, to)
  claim not to.is_past_mark and is_plainly_reachable(template, message, to)
  decreases to.step

  prove every from: Cursor {
    if from.step < to.step and is_reachable(template, message, from) {
      not from.is_past_mark and is_plainly_reachable(template, message, from)
    }
  } by {
    no_way_is_added(template, message, from)
  }
}

spec fn has_like_way(template: Template, message: Message, to: Cursor) -> Bool {
  any like: Cursor { is_like(like, to) and is_reachable(template, message, like) }
}

spec fn is_like(like: Cursor, to: Cursor) -> Bool {
  like.step == to.step
    and like.token == to.token
    and like.facts == to.facts
    and not like.is_past_mark
}

proof fn like_way_goes_on(template: Template, message: Message, like: Cursor, to: Cursor) {
  require not like.is_past_mark and is_reachable(template, message, like)
  require like.step < to.step and follows_step(template, message, like, to)
  require template.steps[like.step] is not :cut
  claim has_like_way(template, message, to)

  step = template.steps[like.step]
  next = Cursor {
    ..to,
    is_past_mark: false,
    must_be_whole: like.must_be_whole or may_give_short_value(step, message, like),
    date_start: if step is :blank(:detail(:date)) { like.token } else { like.date_start },
    takes_year: like.takes_year or is_from_year(step, message, like, to),
  }

  prove is_move(template, message, like, next)
  prove is_like(next, to) and is_reachable(template, message, next)
}

proof fn no_way_is_lost(template: Template, message: Message, to: Cursor) {
  require not comes_to_mark(template, message), is_plainly_reachable(template, message, to)
  claim has_like_way(template, message, to)
  decreases to.step

  prove every from: Cursor {
    if from.step < to.step
        and follows_step(template, message, from, to)
        and is_plainly_reachable(template, message, from) {
      has_like_way(template, message, to)
    }
  } by {
    no_way_is_lost(template, message, from)
    prove every like: Cursor {
      if is_like(like, from) and is_reachable(template, message, like) {
        has_like_way(template, message, to)
      }
    } by {
      like_way_goes_on(template, message, like, to)
    }
  }
}
