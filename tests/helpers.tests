// Builds labels and examples, and checks readings, for the tests of both reading and proposing.

import sim
import ../learning/proposal { Example }
import ../reading/notice { Notice, Pesos, Status }
import ../reading/reader { Outcome, Reader }

pub fn says(status: Status, reference: Str, amount: Pesos? = none, fee: Pesos? = none) -> Notice {
  Notice { status, reference, amount, fee }
}

pub fn paid(reference: Str, amount: Pesos? = none, fee: Pesos? = none) -> Notice {
  says(:paid, reference, amount, fee)
}

pub fn example(message: Str, labels: Notice, names: [Text] = []) -> Example {
  Example { message, names, labels }
}

// A test that calls this runs once for each order.
pub fn in_either_order<T: Owned + Copy>(a: T, b: T) -> List<T> {
  if each(true, false) { [a, b] } else { [b, a] }
}

pub fn shuffled<T: Owned + Copy>(items: [T]) -> List<T> {
  var order = List<T>()
  for item in items { order.insert(Sim.below(order.size + 1), item) }
  order
}

pub fn outcome(templates: [Text], message: Str, names: [Text] = []) -> Outcome {
  Reader.new(templates).read(message, names)
}

// Returns the values of each reading. There are none if the message is unmatched.
pub fn notices(templates: [Text], message: Str, names: [Text] = []) -> List<Notice> {
  match outcome(templates, message, names) {
    :matched(reading) => [reading.notice]
    :ambiguous(readings) => readings.map(reading => reading.notice)
    :unmatched(_) => []
  }
}

// Whether the template matches the message, and gives just its labels.
pub fn reads(source: Text, later: Example) -> Bool {
  outcome([source], later.message, later.names) is :matched(reading)
    and reading.notice == later.labels
}

pub fn is_unmatched(source: Text, message: Str, names: [Text] = []) -> Bool {
  outcome([source], message, names) is :unmatched(_)
}

// A notice that's unmatched or ambiguous goes to a person, so only a wrong reading does harm.
pub fn expect_no_misreading(source: Text, later: Example) {
  if outcome([source], later.message, later.names) is :matched(reading) {
    expect reading.notice == later.labels
  }
}
