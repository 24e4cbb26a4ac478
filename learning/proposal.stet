// Works out a template from labeled examples.
//
// Examples that mean the same and are worded alike are aligned into a sentence, and the template is
// a choice among the sentences. Wording therefore never passes from one status to another.

import ../reading/details { Message }
import ../reading/notice { Notice }
import ../reading/reader { Reader }
import ./days
import ./places
import ./prepared { Prepared, prepare }
import ./refusal { Refusal }
import ./sentences { find_sentences }
import ./writing { write }
import ./zeros

pub data Example {
  message: Text,
  // The people and places that the message names, which become name or person blanks.
  names: List<Text> = [],
  // What the message is known to say.
  labels: Notice,
}

export fn propose(examples: [Example]) -> Text fails Refusal {
  claim if succeeds {
    every example in examples {
      Reader.new([result]).read(example.message, example.names) is :matched(reading)
        and reading.notice == example.labels
    }
  }

  if examples.is_empty() { fail Refusal.no_examples }

  source = write(find_sentences(prepare_all(examples)))
  if not extracts_labels(source, examples) { panic("each sentence was tried on every example") }
  source
}

// An example alone may not show what each of its numbers is. So once each is cut, they're compared
// to settle three such questions. Each of those starts from the cuts that the one before it left.
fn prepare_all(examples: [Example]) -> List<Prepared> {
  var all = List<Prepared>()
  for index, example in examples {
    all.push(prepare(index, Message.new(example.message, example.names), example.labels))
  }

  days.settle(edit all)
  places.settle(edit all)
  zeros.settle(edit all)
  all
}

// Whether the template, read as the service will read it, gives each example's labels and no other.
fn extracts_labels(source: Text, examples: [Example]) -> Bool {
  proposed = Reader.new([source]) catch _ { return false }
  examples.all(example => {
    proposed.read(example.message, example.names) is :matched(reading)
      and reading.notice == example.labels
  })
}
