// Reads a message with all of a partner's templates, and decides whether it has just one meaning.

import ./details { Message }
import ./matching
import ./notice { Notice }
import ./template { SyntaxError, Template }

pub type Reader { templates: List<Template> }

pub data InvalidTemplate { index: Size, error: SyntaxError }

pub data Reading {
  notice: Notice,
  // The position of the first template that reads the message this way.
  template: Size,
}

pub type Outcome =
  | matched(Reading)
  // Each of the different readings, of which there are at least two.
  | ambiguous(List<Reading>)
  // The word, number or symbol that no template could get past. It's empty if there's none, as when
  // the message ended too soon.
  | unmatched(Text)

export fn Reader.new(templates: [Text]) -> Reader fails InvalidTemplate {
  claim if succeeds { are_parsed(templates, result.templates) }
  claim never panics

  var parsed = List<Template>()
  for index, source in templates {
    parsed.push(Template.parse(source) catch error { fail InvalidTemplate { index, error } })
  }

  Reader { templates: parsed }
}

// `names` has the people and places that a name or a person blank may take.
export fn Reader.read(self, text: Str, names: [Text]) -> Outcome {
  claim match result {
    :matched(reading) => are_all_readings([reading], @templates, Message.new(text, names))
      and is_sure(reading.notice, @templates, Message.new(text, names))
    :ambiguous(readings) =>
      readings.size >= 2 and are_all_readings(readings, @templates, Message.new(text, names))
    :unmatched(_) => has_no_sure_reading(@templates, Message.new(text, names))
  }

  // No transfer is settled by a message that any template could take to mean something else.
  claim if result is :matched(reading) {
    every template in @templates {
      every other: Notice {
        if matching.can_say(template, Message.new(text, names), other) { other == reading.notice }
      }
    }
  }

  claim if result is :unmatched(word) { stops_at(word, @templates, Message.new(text, names)) }
  claim never panics

  message = Message.new(text, names)
  var readings = List<Reading>()
  var progress: Size = 0
  var spares_years = false
  var spares_years_to_end = false
  for index, template in @templates {
    invariant is_furthest(progress, @templates[..index], message)
    invariant spares_years
      == any done in @templates[..index] { matching.can_spare_years(done, message) }
    invariant spares_years_to_end
      == any done in @templates[..index] { matching.can_spare_years_to_end(done, message) }

    attempt = matching.attempt(template, message)
    progress = max(progress, attempt.progress)
    spares_years = spares_years or attempt.spares_years
    spares_years_to_end = spares_years_to_end or attempt.spares_years_to_end
    for at, notice in attempt.notices {
      invariant are_true_readings(readings, @templates, message)
      invariant misses_none(readings, @templates[..index], message)
      invariant every done in attempt.notices[..at] {
        readings.any(reading => reading.notice == done)
      }

      is_new = not readings.any(reading => reading.notice == notice)
      if is_new { readings.push(Reading { notice, template: index }) }
    }
  }

  match readings {
    [only] if spares_years_to_end => :matched(only)
    [only] if spares_years and not is_left_in_doubt(only.notice, @templates, message) =>
      :matched(only)
    [] | [_] => :unmatched(message.tokens.get(progress)?.text else "")
    else => :ambiguous(readings)
  }
}

// Whether a message that stops early could be the start of a notice that lacks one of these values.
fn is_left_in_doubt(notice: Notice, templates: [Template], message: Message) -> Bool {
  templates.any(each => matching.leaves_in_doubt(each, message, notice))
}

// No template is left out or moved, so a reading's position is the one that the caller gave it.
spec fn are_parsed(sources: [Text], templates: [Template]) -> Bool {
  templates.size == sources.size
    and every at, source in sources { template.is_phrase(source, templates[at].steps, 0) }
}

spec fn are_all_readings(readings: [Reading], templates: [Template], message: Message) -> Bool {
  are_true_readings(readings, templates, message) and misses_none(readings, templates, message)
}

// Some way takes no value from a year. If all of those stop early, the message can't be the start
// of a notice that lacks any of its values.
spec fn is_sure(notice: Notice, templates: [Template], message: Message) -> Bool {
  if any template in templates { matching.can_spare_years_to_end(template, message) } {
    return true
  }

  (any template in templates { matching.can_spare_years(template, message) })
    and every template in templates { not matching.can_go_on_otherwise(template, message, notice) }
}

spec fn has_no_sure_reading(templates: [Template], message: Message) -> Bool {
  are_all_readings([], templates, message) or any only: Reading {
    are_all_readings([only], templates, message) and not is_sure(only.notice, templates, message)
  }
}

// Each reading names the first template that gives it, and no two have the same values.
spec fn are_true_readings(readings: [Reading], templates: [Template], message: Message) -> Bool {
  every at, reading in readings {
    reading.template < templates.size
      and matching.can_say(templates[reading.template], message, reading.notice)
      and every earlier in 0..reading.template {
        not matching.can_say(templates[earlier], message, reading.notice)
      }
      and every earlier in 0..at { readings[earlier].notice != reading.notice }
  }
}

spec fn misses_none(readings: [Reading], templates: [Template], message: Message) -> Bool {
  every template in templates {
    every notice: Notice {
      if matching.can_say(template, message, notice) {
        readings.any(reading => reading.notice == notice)
      }
    }
  }
}

// The word is the first that no template gets past, as it was written, or is empty if there's none.
spec fn stops_at(word: Text, templates: [Template], message: Message) -> Bool {
  any count: Size {
    is_furthest(count, templates, message)
      and if count < message.tokens.size { word == message.tokens[count].text } else { word == "" }
  }
}

spec fn is_furthest(count: Size, templates: [Template], message: Message) -> Bool {
  (count == 0 or any template in templates { matching.can_take(template, message, count) })
    and every template in templates {
      every other: Size {
        if matching.can_take(template, message, other) { other <= count }
      }
    }
}
