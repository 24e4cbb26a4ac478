// Compares the reader with a slow model, which writes out every sentence that a template allows
// and lays each one beside the message.

import sim
import ../reading/notice { Notice, Pesos, Status }
import ../reading/reader { Reader }

// With so few words, there's often more than one way to match.
table Word | written: Str | pesos: Pesos? | has_digit: Bool {
  po       | "po"         | none          | false
  hindi    | "hindi"      | none          | false
  zero     | "0"          | 0             | true
  five     | "5"          | 5             | true
  code     | "A1"         | none          | true
}

type Atom = word(Word) | reference | amount | fee | number | paid | failed | no_fee
type Phrase = List<Atom> where it.size <= 2
type Part = plain(Atom) | optional(Phrase) | choice(Phrase, Phrase) | nested(Atom, Phrase, Phrase)
type Parts = List<Part> where it.size <= 4

// Each template starts with a status and a reference, so that it's valid.
data Sample { is_paid: Bool, parts: Parts }

fn Sample.opening(self) -> List<Atom> {
  [if @is_paid { :paid } else { :failed }, :reference]
}

fn spell(atoms: [Atom]) -> Text {
  atoms
    .map(atom => match atom {
      :word(word) => "{word.written}"
      :paid | :failed => "\{status={atom}}"
      :no_fee => "\{fee=0}"
      else => "\{{atom}}"
    })
    .join(" ")
}

fn Sample.source(self) -> Text {
  spell(@opening())
    + @parts
      .map(part => match part {
        :plain(atom) => spell([atom])
        :optional(phrase) => "[{spell(phrase)}]"
        :choice(a, b) => "({spell(a)}|{spell(b)})"
        :nested(atom, a, b) => "[{spell([atom])} [{spell(a)}]|{spell(b)}]"
      })
      .join(" ")
}

fn Sample.sentences(self) -> List<List<Atom>> {
  var sentences: List<List<Atom>> = [@opening()]
  for part in @parts {
    endings: List<List<Atom>> = match part {
      :plain(atom) => [[atom]]
      :optional(phrase) => [[], phrase]
      :choice(a, b) => [a, b]
      :nested(atom, a, b) => [[], [atom], [atom] + a, b]
    }

    sentences = sentences.flat_map(sentence => endings.map(ending => sentence + ending))
  }

  sentences
}

fn takes_word(atom: Atom) -> Bool { atom is not :paid | :failed | :no_fee }

fn read_as(sentence: [Atom], message: [Word]) -> Notice? {
  slots = sentence.filter(takes_word)
  if slots.size != message.size { return none }

  var references = Set<Word>(), amounts = Set<Pesos>(), fees = Set<Pesos>()
  if sentence.has(:no_fee) { fees.add(0) }
  for at, word in message {
    match slots[at] {
      :reference if word.has_digit => references.add(word)
      :amount => amounts.add(try word.pesos)
      :fee => fees.add(try word.pesos)
      :number if word.pesos is not none => {}
      :word(expected) if expected == word => {}
      else => return none
    }
  }

  if references.size > 1 or amounts.size > 1 or fees.size > 1 { return none }
  if sentence.has(:paid) and sentence.has(:failed) { return none }
  Notice {
    status: if sentence.has(:paid) { Status.paid } else { Status.failed },
    reference: references.keys()[0].written,
    amount: amounts.keys().first(),
    fee: fees.keys().first(),
  }
}

fn expect_agreement(samples: [Sample], message: [Word]) {
  sentences = samples.flat_map(sample => sample.sentences())
  expected = Set.of(sentences.filter_map(sentence => read_as(sentence, message)))

  text = message.map(word => word.written).join(" ")
  match Reader.new(samples.map(sample => sample.source())).read(text, []) {
    :unmatched(_) => expect expected.size == 0
    :matched(reading) => expect expected.keys() == [reading.notice]
    :ambiguous(readings) => {
      expect expected.size > 1 and readings.size == expected.size
      expect Set.of(readings.map(reading => reading.notice)) == expected
    }
  }
}

test "the reader agrees with the model" (first: Sample, second: Sample, extra: Word) {
  // A message that's written from a template often matches, and one that's a word off nearly does.
  sentences = first.sentences()
  message = sentences[Sim.below(sentences.size)].filter(takes_word).map(atom => match atom {
    :word(word) => word
    else => if Sim.below(2) == 0 { Word.zero } else { Word.five }
  })

  at = Sim.below(message.size)
  expect_agreement([first], message)
  expect_agreement([second, first], message)
  expect_agreement([first, second], message[..at] + [extra] + message[at..])
  expect_agreement([first, second], message[..at] + [extra] + message[at + 1..])
  expect_agreement([first, second], message[..at] + message[at + 1..])
  expect_agreement([first, second], message + [extra])
}
