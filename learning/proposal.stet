// Works out a template from labeled examples.
//
// Examples that mean the same and are worded alike are aligned into a sentence, and the template is
// a choice among the sentences. Wording therefore never passes from one status to another.

import ../reading/details { Message }
import ../reading/matching
import ../reading/notice { Notice }
import ../reading/reader { Reader }
import ../reading/template { Template }
import ./alignment { Alignment, Part, Phrase }
import ./days { Survey }
import ./groups
import ./pieces { Known, mentions }
import ./places { Layout }
import ./writing { Meaning, WrittenSentence, write }
import ./zeros { Numbers }

pub data Example {
  message: Text,
  // The people and places that the message names, which become name or person blanks.
  names: List<Text> = [],
  // What the message is known to say.
  labels: Notice,
}

pub type Field = reference | amount | fee

// Examples are given by their positions.
pub type Refusal =
  | no_examples
  | label_not_found(example: Size, field: Field)
  | unclear(example: Size)
  | looks_like_year(example: Size)
  | contradiction(example: Size, other: Size)

pub Refusal is Shown {
  fn text(self) -> Text {
    match self {
      :no_examples => "there are no examples"
      :label_not_found(example, field) => "example {example} doesn't contain its labeled {field}"
      :unclear(example) =>
        "example {example} doesn't show which number is which, so add one like it with other values"
      :looks_like_year(example) =>
        "example {example} has a labeled value that could be its date's year, so leave it out"
      :contradiction(example, other) =>
        "a template for example {example} would contradict the labels of example {other}"
    }
  }
}

data Prepared {
  index: Size,
  message: Message,
  labels: Notice,
  // What other examples have shown about its numbers that could be several things.
  known: Known,
  pieces: Phrase,
  meaning: Meaning,
}

data Sentence {
  meaning: Meaning,
  // The positions of the examples that it was made from.
  members: List<Size>,
  alignment: Alignment,
}

export fn propose(examples: [Example]) -> Text fails Refusal {
  claim if succeeds {
    every example in examples {
      Reader.new([result]).read(example.message, example.names) is :matched(reading)
        and reading.notice == example.labels
    }
  }

  source = write(find_sentences(examples))
  if not extracts_labels(source, examples) { panic("each sentence was tried on every example") }
  source
}

// Whether the template, read as the service will read it, gives each example's labels and no other.
fn extracts_labels(source: Text, examples: [Example]) -> Bool {
  proposed = Reader.new([source]) catch _ { return false }
  examples.all(example => {
    proposed.read(example.message, example.names) is :matched(reading)
      and reading.notice == example.labels
  })
}

fn find_sentences(examples: [Example]) -> List<WrittenSentence> {
  if examples.is_empty() { fail Refusal.no_examples }

  var prepared = List<Prepared>()
  for index, example in examples {
    invariant prepared.size == index and are_numbered(prepared)

    prepared.push(prepare(index, example, Known()))
  }

  surveys = prepared.map(each => Survey.new(each.message, each.labels, each.pieces))
  for index, example in examples {
    invariant prepared.size == examples.size and are_numbered(prepared)

    if not surveys[index].has_rivals() { continue }

    others = alike_examples(prepared, prepared[index]).map(other => surveys[other])
    known = surveys[index].settle(others) else fail Refusal.unclear(index)

    // If the others rule out every mention of a value, they aren't like this example after all.
    prepared[index] = prepare(index, example, known) catch _ { fail Refusal.unclear(index) }
  }

  learn(edit prepared, examples, prepared.map(each => sums_in_place(prepared, each)))
  if examples.any(example => example.labels.fee == 0) {
    numbers = prepared.map(each => Numbers.new(each.labels, each.pieces))
    learn(edit prepared, examples, prepared.map(each => zeros.rule_out(numbers, each.index)))
  }

  // An example in which a number could be several things needs a clearer one to lead the way.
  order = prepared.sorted_by(doubt).map(example => example.index)
  var sentences = List<Sentence>()
  prove order.all_distinct(index => index)
  for done, index in order {
    invariant are_numbered(prepared)
    invariant every sentence in sentences { is_made_from(sentence, prepared) }
    invariant every later in done..order.size { not has_member(sentences, order[later]) }

    spec before = prepared
    place(edit sentences, prepared, prepared[index]) catch refusal {
      // The zero that was taken for the fee may be some other number. But if another labeled value
      // is zero too, that would take the fee's place.
      if prepared[index].labels.fee != 0 or doubt(prepared[index]) > 1 { fail refusal }

      labels = Notice { ..prepared[index].labels, fee: none }
      prepared[index].pieces = pieces.cut(prepared[index].message, labels, prepared[index].known)
      prepared[index].meaning.is_free = true
      prove every sentence in sentences { is_made_from(sentence, prepared) } by {
        prove pieces_at(prepared, sentence.members) == pieces_at(before, sentence.members)
      }

      place(edit sentences, prepared, prepared[index])
    }
  }

  sentences.map(sentence => WrittenSentence.new(sentence.meaning, final_parts(sentence, prepared)))
}

// Cuts each example again, if the others have shown more about its numbers.
fn learn(edit all: List<Prepared>, examples: [Example], shown: [Known]) {
  proved require are_numbered(all) and all.size == examples.size == shown.size
  claim are_numbered(all) and all.size == examples.size

  for index, more in shown {
    if more.is_empty() { continue }

    var known = copy all[index].known
    for at, blanks in more { known[at] = blanks }
    all[index] = prepare(index, examples[index], known)
  }
}

// Returns the sums that the example's cut hid, and that like examples have in the same place.
fn sums_in_place(all: [Prepared], example: Prepared) -> Known {
  // If every mention of a sum was hidden, as in "Jan 4, 2027. Amt2027", the cut has taken them all.
  // That would get the example refused, so the others are asked which is meant.
  cut = if pieces.takes_year(example.message, example.pieces) {
    pieces.cut(example.message, Notice { ..example.labels, amount: none, fee: none })
  } else {
    example.pieces
  }

  var hidden = places.hidden_sums(example.message.tokens, example.labels, cut)
  hidden.retain((at, _) => not example.known.has(at))
  if hidden.is_empty() { return hidden }

  others = alike_examples(all, example).map(other => all[other].layout())
  example.layout().confirm(hidden, others)
}

fn Prepared.layout(self) -> Layout { Layout.new(@message.tokens, @labels, @pieces) }

// This only takes wordings away from the draft that was tried, so no example is now misread.
fn final_parts(sentence: Sentence, all: [Prepared]) -> List<Part> {
  proved require is_made_from(sentence, all)
  claim alignment.keeps_clauses_whole(result, pieces_at(all, sentence.members))

  sentence.alignment.whole_clauses(phrases_of(all, sentence.members))
}

fn prepare(index: Size, example: Example, take known: Known) -> Prepared {
  labels = example.labels
  message = Message.new(example.message, example.names)
  if groups.overlap(groups.find(message.tokens, labels)) { fail Refusal.unclear(index) }

  cut = pieces.cut(message, labels, known)
  if not mentions(cut, :reference) { fail Refusal.label_not_found(index, :reference) }
  if labels.amount is not none and not mentions(cut, :amount) {
    fail Refusal.label_not_found(index, :amount)
  }

  // A fee of zero may be put in words, such as "walang bayad".
  is_free = labels.fee == 0 and not mentions(cut, :fee)
  if labels.fee is not none and not is_free and not mentions(cut, :fee) {
    fail Refusal.label_not_found(index, :fee)
  }

  Prepared {
    index,
    message,
    labels,
    known,
    pieces: cut,
    meaning: Meaning { status: labels.status, is_free },
  }
}

// Returns the positions of the other examples that have this one's status, and enough of its words.
fn alike_examples(all: [Prepared], example: Prepared) -> List<Size> {
  all.filter_map(other => {
    is_alike = other.index != example.index
      and other.labels.status == example.labels.status
      and alignment.are_worded_alike(other.pieces, example.pieces)
    if is_alike { other.index } else { none }
  })
}

// Returns the most labeled values that one doubtful piece could be.
fn doubt(example: Prepared) -> Int {
  doubtful = example.pieces.filter(piece => piece.is_doubtful())
  doubtful.map(piece => piece.blanks.count(pieces.is_labeled)).max() else 0
}

// Adds the example to the first sentence that can take it safely, or else starts a new one.
fn place(edit sentences: List<Sentence>, all: [Prepared], example: Prepared) {
  proved require are_numbered(all)
    and all.get(example.index) is some(own)
    and own.meaning == example.meaning
  proved require every sentence in sentences { is_made_from(sentence, all) }
  claim every sentence in sentences { is_made_from(sentence, all) }
  claim every index: Size {
    if has_member(sentences, index) {
      has_member(old sentences, index) or (succeeds and index == example.index)
    }
  }

  // No template would read such an example back.
  if pieces.takes_year(example.message, example.pieces) {
    fail Refusal.looks_like_year(example.index)
  }

  for edit sentence in sentences {
    if sentence.meaning != example.meaning { continue }
    wider = sentence_of(all, sentence.members + [example.index]) else continue
    if first_misread(wider, all) is none {
      sentence = wider
      return
    }
  }

  started = sentence_of(all, [example.index])
    else (pair_up(sentences, all, example) else fail Refusal.unclear(example.index))
  if first_misread(started, all) is some(other) {
    if other == example.index { fail Refusal.unclear(other) }
    fail Refusal.contradiction(example.index, other)
  }

  sentences.push(started)
}

// An example that's unclear alone may line up with one like it, though not with that one's whole
// sentence.
fn pair_up(sentences: [Sentence], all: [Prepared], example: Prepared) -> Sentence? {
  for sentence in sentences {
    if sentence.meaning != example.meaning { continue }
    for member in sentence.members {
      if sentence_of(all, [example.index, member]) is some(pair) { return pair }
    }
  }

  none
}

fn sentence_of(all: [Prepared], take members: List<Size>) -> Sentence? {
  claim if result is some(sentence) {
    sentence.members == members
      and sentence.meaning == all[members[0]].meaning
      and sentence.alignment.is_of(pieces_at(all, members))
  }

  aligned = try alignment.align(phrases_of(all, members))
  Sentence { meaning: all[members[0]].meaning, members, alignment: aligned }
}

fn phrases_of(all: [Prepared], members: [Size]) -> List<Phrase> {
  claim result == pieces_at(all, members)

  members.map(index => all[index].pieces)
}

// Returns an example that the sentence's draft reads wrongly, or was made from and can't read.
fn first_misread(sentence: Sentence, all: [Prepared]) -> Size? {
  draft = WrittenSentence.new(sentence.meaning, sentence.alignment.draft)
  parsed = Template.parse(write([draft])) catch _ { panic("a sentence is a valid template") }
  all.find_where(example => {
    notices = matching.attempt(parsed, example.message).notices
    if notices.is_empty() {
      sentence.members.has(example.index)
    } else {
      notices != [example.labels]
    }
  })
}

// A sentence is an alignment of examples that were all labeled with its status.
spec fn is_made_from(sentence: Sentence, all: [Prepared]) -> Bool {
  sentence.members.size > 0
    and (every index in sentence.members {
      index < all.size and all[index].labels.status == sentence.meaning.status
    })
    and sentence.alignment.is_of(pieces_at(all, sentence.members))
}

spec fn pieces_at(all: [Prepared], members: [Size]) -> List<Phrase> {
  members.map(index => all.get(index)?.pieces else [])
}

spec fn are_numbered(all: [Prepared]) -> Bool {
  every at, example in all {
    example.index == at and example.meaning.status == example.labels.status
  }
}

spec fn has_member(sentences: [Sentence], index: Size) -> Bool {
  any sentence in sentences { sentence.members.has(index) }
}
