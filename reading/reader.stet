// Reads a message with all of a partner's templates, and decides whether it has just one meaning.

import ./details { Message }
import ./matching
import ./notice { Notice }
import ./template { SyntaxError, Template }

pub type Reader { templates: List<Template> }

pub data InvalidTemplate { index: Size, error: SyntaxError }

pub data Reading {
  notice: Notice,
  // The position of the first template that reads the message this way.
  template: Size,
}

pub type Outcome =
  | matched(Reading)
  // Each of the different readings, of which there are at least two.
  | ambiguous(List<Reading>)
  // The word, number or symbol that no template could get past. It's empty if the message ended
  // too soon.
  | unmatched(Text)

export fn Reader.new(templates: [Text]) -> Reader fails InvalidTemplate {
  var parsed = List<Template>()
  for index, source in templates {
    parsed.push(Template.parse(source) catch error { fail InvalidTemplate { index, error } })
  }

  Reader { templates: parsed }
}

// `names` has the people and places that a name blank may take.
export fn Reader.read(self, text: Str, names: [Text]) -> Outcome {
  message = Message.new(text, names)
  var readings = List<Reading>(), progress: Size = 0
  for index, template in @templates {
    attempt = matching.attempt(template, message)
    progress = max(progress, attempt.progress)
    for notice in attempt.notices {
      is_new = not readings.any(reading => reading.notice == notice)
      if is_new { readings.push(Reading { notice, template: index }) }
    }
  }

  match readings {
    [] => :unmatched(message.tokens.get(progress)?.text else "")
    [only] => :matched(only)
    else => :ambiguous(readings)
  }
}
