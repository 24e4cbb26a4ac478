// Groups examples into sentences. Those in one sentence mean the same and are worded alike, and no
// sentence may misread any example.

import ../reading/matching
import ../reading/template { Template }
import ./alignment { Alignment, Part, Phrase }
import ./cutting
import ./prepared { Prepared }
import ./refusal { Refusal }
import ./writing { Meaning, WrittenSentence, write }
import ./zeros

data Sentence {
  meaning: Meaning,
  // The positions of the examples that it was made from.
  members: List<Size>,
  alignment: Alignment,
}

pub fn find_sentences(take all: List<Prepared>) -> List<WrittenSentence> {
  // An example in which a number could be several things needs a clearer one to lead the way.
  order = List.filled_by(all.size, index => Size(index)).sorted_by(index => all[index].doubt())
  var sentences = List<Sentence>()
  prove order.all_distinct(index => index)
  for done, index in order {
    // An example is only cut again while it's in no sentence, so each stays true to its members.
    invariant every sentence in sentences { is_made_from(sentence, all) }
    invariant every later in done..order.size { not has_member(sentences, order[later]) }

    place(edit sentences, all, index) catch refusal {
      if not zeros.rule_out_all(edit all[index]) { fail refusal }

      prove every sentence in sentences { is_made_from(sentence, all) }

      place(edit sentences, all, index)
    }
  }

  sentences.map(sentence => WrittenSentence.new(sentence.meaning, final_parts(sentence, all)))
}

// Adds the example to the first sentence that can take it safely, or else starts a new one.
fn place(edit sentences: List<Sentence>, all: [Prepared], index: Size) {
  proved require every sentence in sentences { is_made_from(sentence, all) }
  claim every sentence in sentences { is_made_from(sentence, all) }
  claim every member: Size {
    if has_member(sentences, member) {
      has_member(old sentences, member) or (succeeds and member == index)
    }
  }

  // No template would read such an example back.
  example = all[index]
  if cutting.takes_year(example.message, example.pieces) { fail Refusal.looks_like_year(index) }

  meaning = meaning_of(example)
  for edit sentence in sentences {
    if sentence.meaning != meaning { continue }
    wider = sentence_of(all, sentence.members + [index]) else continue
    if first_misread(wider, all) is none {
      sentence = wider
      return
    }
  }

  started =
    sentence_of(all, [index]) else (pair_up(sentences, all, index) else fail Refusal.unclear(index))
  if first_misread(started, all) is some(other) {
    if other == index { fail Refusal.unclear(other) }
    fail Refusal.contradiction(index, other)
  }

  sentences.push(started)
}

// An example that's unclear alone may line up with one like it, though not with that one's whole
// sentence.
fn pair_up(sentences: [Sentence], all: [Prepared], index: Size) -> Sentence? {
  meaning = meaning_of(all[index])
  for sentence in sentences {
    if sentence.meaning != meaning { continue }
    for member in sentence.members {
      if sentence_of(all, [index, member]) is some(pair) { return pair }
    }
  }

  none
}

fn sentence_of(all: [Prepared], take members: List<Size>) -> Sentence? {
  claim if result is some(sentence) {
    sentence.members == members
      and sentence.meaning == meaning_of(all[members[0]])
      and sentence.alignment.is_of(pieces_at(all, members))
  }

  aligned = try alignment.align(phrases_of(all, members))
  Sentence { meaning: meaning_of(all[members[0]]), members, alignment: aligned }
}

fn meaning_of(example: Prepared) -> Meaning {
  Meaning { status: example.labels.status, is_free: example.is_free() }
}

fn phrases_of(all: [Prepared], members: [Size]) -> List<Phrase> {
  claim result == pieces_at(all, members)

  members.map(index => all[index].pieces)
}

// Returns an example that the sentence's draft reads wrongly, or was made from and can't read.
fn first_misread(sentence: Sentence, all: [Prepared]) -> Size? {
  draft = WrittenSentence.new(sentence.meaning, sentence.alignment.draft)
  parsed = Template.parse(write([draft])) catch _ { panic("a sentence is a valid template") }
  for index, example in all {
    notices = matching.attempt(parsed, example.message).notices
    is_misread = if notices.is_empty() {
      sentence.members.has(index)
    } else {
      notices != [example.labels]
    }

    if is_misread { return index }
  }

  none
}

// This only takes wordings away from the draft that was tried, so no example is now misread.
fn final_parts(sentence: Sentence, all: [Prepared]) -> List<Part> {
  proved require is_made_from(sentence, all)
  claim alignment.keeps_clauses_whole(result, pieces_at(all, sentence.members))

  sentence.alignment.whole_clauses(phrases_of(all, sentence.members))
}

// A sentence is an alignment of examples that were all labeled with its status.
spec fn is_made_from(sentence: Sentence, all: [Prepared]) -> Bool {
  sentence.members.size > 0
    and (every index in sentence.members {
      index < all.size and all[index].labels.status == sentence.meaning.status
    })
    and sentence.alignment.is_of(pieces_at(all, sentence.members))
}

spec fn pieces_at(all: [Prepared], members: [Size]) -> List<Phrase> {
  members.map(index => all.get(index)?.pieces else [])
}

spec fn has_member(sentences: [Sentence], index: Size) -> Bool {
  any sentence in sentences { sentence.members.has(index) }
}
