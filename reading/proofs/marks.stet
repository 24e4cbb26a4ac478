// Shows that a mark changes nothing for a message that doesn't get to it.

part of matching

proof fn marks_ahead_change_nothing(template: Template, message: Message) {
  require not comes_to_mark(template, message)
  claim every notice: Notice {
    can_say(template, message, notice) == can_say_whole(template, message, notice)
  }

  prove every to: Cursor {
    if is_reachable(template, message, to) {
      not to.is_past_mark and is_plainly_reachable(template, message, to)
    }
  } by {
    no_way_is_added(template, message, to)
  }

  prove every to: Cursor {
    if is_plainly_reachable(template, message, to) { has_like_way(template, message, to) }
  } by {
    no_way_is_lost(template, message, to)
  }
}

proof fn no_way_is_added(template: Template, message: Message, to: Cursor) {
  require not comes_to_mark(template, message), is_reachable(template, message, to)
  claim not to.is_past_mark and is_plainly_reachable(template, message, to)
  decreases to.step

  prove every from: Cursor {
    if from.step < to.step and is_reachable(template, message, from) {
      not from.is_past_mark and is_plainly_reachable(template, message, from)
    }
  } by {
    no_way_is_added(template, message, from)
  }
}

spec fn before_marks(cursor: Cursor, must_be_whole: Bool) -> Cursor {
  Cursor { ..cursor, is_past_mark: false, must_be_whole }
}

spec fn has_like_way(template: Template, message: Message, to: Cursor) -> Bool {
  is_reachable(template, message, before_marks(to, false))
    or is_reachable(template, message, before_marks(to, true))
}

proof fn no_way_is_lost(template: Template, message: Message, to: Cursor) {
  require not comes_to_mark(template, message), is_plainly_reachable(template, message, to)
  claim has_like_way(template, message, to)
  decreases to.step

  prove every from: Cursor {
    if from.step < to.step
        and follows_step(template, message, from, to)
        and is_plainly_reachable(template, message, from) {
      has_like_way(template, message, to)
    }
  } by {
    no_way_is_lost(template, message, from)
  }
}
