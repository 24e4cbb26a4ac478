// Writes aligned sentences out as the text of a template.

import ../reading/notice { Status }
import ../reading/template
import ./alignment { Part }
import ./pieces { Piece }

// What a sentence says by its wording alone.
pub data Meaning { status: Status, is_free: Bool }

// A sentence with the template text of each of its parts.
pub type WrittenSentence { meaning: Meaning, parts: List<Text> }

pub fn WrittenSentence.new(meaning: Meaning, parts: [Part]) -> WrittenSentence {
  WrittenSentence { meaning, parts: parts.map(part_source) }
}

// Writes the sentences one to a line, apart from the start and the end that they all share.
pub fn write(sentences: [WrittenSentence]) -> Text {
  first = sentences[0].parts
  if sentences.size == 1 { return line(sentences[0].meaning, first) }

  shortest = sentences.map(sentence => sentence.parts.size).min() else panic("there are several")
  var start: Size = 0, end: Size = 0
  while start < shortest and sentences.all(each => each.parts[start] == first[start]) { start += 1 }
  while start + end < shortest
      and sentences.all(
        each => each.parts[each.parts.size - 1 - end] == first[first.size - 1 - end]
      ) {
    end += 1
  }

  lines = sentences.map(each => line(each.meaning, each.parts[start..each.parts.size - end]))
  opening = "{first[..start].join("")} ("
  "{opening.trim()}\n  {lines.join("\n| ")}\n){first[first.size - end..].join("")}"
}

fn line(meaning: Meaning, parts: [Text]) -> Text {
  fee = if meaning.is_free { `{fee=0}` } else { "" }
  Text("\{status={meaning.status}}{fee} {parts.join("").trim()}".trim())
}

// Returns the part as template text, with a space before it if the examples had one.
pub fn part_source(part: Part) -> Text {
  match part {
    :shared(piece) => spaced_source(piece)
    :choice(phrases) => {
      written = phrases.filter(phrase => not phrase.is_empty())
      space = if written[0][0].is_spaced { " " } else { "" }
      inside = written.map(phrase => Text(phrase.map(spaced_source).join("").trim())).join("|")
      if written.size < phrases.size { "{space}[{inside}]" } else { "{space}({inside})" }
    }
  }
}

fn spaced_source(piece: Piece) -> Text {
  if piece.is_spaced { " {piece_source(piece)}" } else { piece_source(piece) }
}

// Returns the piece as a part of a template.
pub fn piece_source(piece: Piece) -> Text {
  match piece.blank() else return template.escape(piece.text) {
    :reference => {
      sources = piece.groupings.map(grouping => match grouping {
        some(sizes) => template.Blank.grouped(sizes).source()
        none => template.Blank.reference.source()
      })

      if sources is [only] { only } else { "({sources.sorted().join("|")})" }
    }
    :amount => template.Blank.amount.source()
    :fee => template.Blank.fee.source()
    :detail(detail) => template.Blank.detail(detail).source()
    :lettered(code) => {
      // A code blank takes only a whole word, so the digits have to be a number.
      digits = template.Blank.detail(:number).source()
      size = code.letters.size
      if code.are_first {
        piece.text.first_bytes(size) + digits
      } else {
        digits + piece.text.last_bytes(size)
      }
    }
  }
}
