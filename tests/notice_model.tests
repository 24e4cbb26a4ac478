// Compares the reader with the model in plain_reading.tests, on notices with names, dates, times,
// codes and punctuation, and with or without spaces.

import sim { one_of }
import ../reading/notice { Status }
import ../reading/reader { Reader }
import ../reading/template as syntax
import ../reading/tokens
import ./plain_reading { Atom }

// ---- Drawing a template ----

// A part of a template, with every sentence that it allows.
data Drawn { source: Text, sentences: List<List<Atom>> }

fn one_word(list: Str) -> Text { one_of(list.words().map(word => Text(word))) }

const wording = `Ref P PHP po hindi May PM Peña ' . . , , - - : / ( ] | ❌ 5 1,500`

fn draw_atom() -> Atom {
  if Sim.below(3) == 0 { return :wording(one_word(wording)) }
  one_of<Atom>([
    :status(one_of(Status.all)),
    :no_fee,
    :reference,
    draw_grouped(),
    :amount,
    :amount,
    :fee,
    :name,
    :person,
    :date,
    :date,
    :time,
    :number,
    :code(2 + Sim.below(3)),
  ])
}

fn draw_grouped() -> Atom { :grouped(one_of<List<Size>>([[2, 2], [1, 3], [1, 2, 1]])) }

// A word or a number gets a space before it, so that it can't run into the one before.
fn drawn_of(atom: Atom) -> Drawn {
  space = one_of<Text>(["", " "])
  source = match atom {
    :wording(word) if word is "(" | "]" | "|" => "\\{word}"
    :wording(word) if word[0].is_letter() or word[0].is_digit() => " {word}"
    :wording(word) => word
    :status(status) => "\{status={status}}"
    :no_fee => "\{fee=0}"
    :grouped(sizes) => "\{reference:{sizes.map(size => "{size}").join(" ")}}"
    :code(size) => "\{code:{size}}"
    else => "\{{atom}}"
  }

  Drawn { source: space + source, sentences: [[atom]] }
}

fn Drawn.then(self, next: Drawn) -> Drawn {
  Drawn {
    source: @source + next.source,
    sentences: @sentences.flat_map(start => next.sentences.map(end => start + end)),
  }
}

// Brackets nest at most `depth` deep.
fn draw_phrase(depth: Int) -> Drawn {
  var phrase = Drawn { source: "", sentences: [[]] }
  for _ in 0..Sim.below(3) {
    is_group = depth > 0 and Sim.below(3) == 0
    phrase = phrase.then(if is_group { draw_group(depth - 1) } else { drawn_of(draw_atom()) })
  }

  phrase
}

fn draw_group(depth: Int) -> Drawn {
  phrases = List.filled_by(1 + Sim.below(3), _ => draw_phrase(depth))
  inside = phrases.map(phrase => phrase.source).join("|")
  sentences = phrases.flat_map(phrase => phrase.sentences).map(rest => [Atom.choice] + rest)
  if phrases.size > 1 and Sim.below(2) == 0 { return Drawn { source: "({inside})", sentences } }
  Drawn { source: "[{inside}]", sentences: sentences + [[:choice]] }
}

// A status and a reference make the template valid.
fn draw_template(depth: Int = 2) -> Drawn {
  reference = drawn_of(one_of<Atom>([:reference, :reference, draw_grouped()]))
  drawn_of(:status(:paid)).then(draw_phrase(min(depth, 1))).then(reference).then(draw_phrase(depth))
}

// The mark may be one of a choice's phrases, so that only some ways pass it.
fn draw_marked_template() -> Drawn {
  other = drawn_of(draw_atom())
  choice = Drawn {
    source: "(\{cut}|{other.source})",
    sentences: [[:choice, :cut], [Atom.choice] + other.sentences[0]],
  }

  mark = if Sim.below(4) == 0 { choice } else { drawn_of(:cut) }
  draw_template(0).then(mark).then(drawn_of(draw_atom())).then(draw_phrase(1))
}

// ---- Drawing a message ----

const names: List<Text> = [
  "Ana", "Ana Cruz", "Ma. Peña", "O'Neil", "May", "Till 5", "", "Ñino A Po",
]

fn draw_parts(template: Drawn) -> List<Text> {
  one_of(template.sentences).filter(atom => atom is not :choice).map(draw_text)
}

// Each blank is filled with something that it takes, or nearly does. An underscore is a space.
fn draw_text(atom: Atom) -> Text {
  list = match atom {
    :wording(word) => "{word} {word} {word.upper_ascii()}"
    :status(_) | :no_fee | :cut | :choice => return ""
    :reference => `A1 A1 5 007 PH-10a2 12-34 A1-VOID A1- 9-Jan-27 Ñ1 VOID 0555`
    :grouped(sizes) => {
      groups = sizes.map(size => "5".repeat(size)).join("_")
      right = "0{groups[1..]}"
      "{right} {right} {right} {groups} {right}5 {right}A {right}-A {right}- {right}.5 0555 0_5,5"
    }
    :amount | :fee => `5 5 5.0 0 0.05 1,500 1500.50 2027 1,500.505 1,50 05 -5 .50 1.500`
    :name => "Ana ANA_CRUZ Ana_Not Ma.Peña MA._PEN\u{303}A Ma._Pena O’Neil may Till5 Cruz"
    :person => return draw_person()
    :date => `1/9/27 01/09/2027 2027/1/9 1-9-27 1-9-2027 2027-01-09 1.9.27 09.01.2027 2027.1.9`
      + ` M_9 M9_2027 M_9,_2027 M_9,2027 M._9 M._9_2027 M._9,_2027 9_M 09M2027 9_M,_2027 9-M-27`
      + ` 9-M-2027 9_M._2027 9_M.,_2027 9_M. M_123 hindi_9 1/9 1/9-27`
      + ` 25.00._01 01.09._2027 2027._1.9 1._9._27`
    :time => `15:45 3:45:10 3PM 12:00_NN 3:45:10_am 3:45_po 345:10 3`
    :number => `5 09171234567 1,500.255 1.2,3 5A`
    :code(size) => ["7F3Ab", "ab123", "12345", "7.25A", "voids"].map(code => code[..size]).join(" ")
  }

  text = one_word(list).replace("_", " ")
  if atom is :date { text.replace("M", one_word(plain_reading.months)) } else { text }
}

// Changes a name in ways that a person blank allows, and in some that it doesn't.
fn draw_person() -> Text {
  var parts = one_of(names).words().map(draw_word)
  match Sim.below(6) {
    0 | 1 if parts.size > 1 => {
      cut = 1 + Sim.below(parts.size - 1)
      parts = parts[cut..] + [one_word(", , , .")] + parts[..cut]
    }
    2 if parts.size > 0 => _ = parts.remove(Sim.below(parts.size))
    3 => parts.insert(Sim.below(parts.size + 1), one_word("not * 5 ."))
    else => {}
  }

  if Sim.below(3) == 0 { join_loosely(parts) } else { parts.join(" ") }
}

fn draw_word(word: Str) -> Text {
  letters = word.chars.map(char => match char {
    'n' | 'ñ' | 'Ñ' => one_word("n N ñ N\u{303}")
    else => "{char}"
  })

  masked = letters[1..].map(letter => one_of<Text>([letter, "*"])).join("")
  match Sim.below(8) {
    0 | 1 => letters[0] + one_of<Text>(["", "."])
    2 | 3 | 4 => letters[0] + masked
    5 => one_of<Text>(["*{masked}", "{letters[0]} {masked}", "{letters[0]}{masked}*"])
    else => letters.join("")
  }
}

fn join_loosely(parts: [Text]) -> Text {
  parts.map(part => one_of<Text>(["", "", " ", " ", " ", "\n", " \u{a0}"]) + part).join("")
}

fn text_of(chars: [Char]) -> Text { chars.map(char => "{char}").join("") }

// ---- The comparison ----

fn expect_agreement(templates: [Drawn], message: Str) {
  expected = plain_reading.read(templates.map(drawn => drawn.sentences), message, names)
  match Reader.new(templates.map(drawn => drawn.source)).read(message, names) {
    :unmatched(word) => expect expected.readings.size == 0 and word == expected.stopped_at
    :matched(only) => expect expected.readings == Map.of_pairs([(only.notice, only.template)])
    :ambiguous(readings) => {
      expect readings.size > 1 and readings.size == expected.readings.size
      expect Map.of(readings, each => (each.notice, each.template)) == expected.readings
    }
  }
}

test "the reader agrees with the model on realistic text" (_seed: u8) {
  (first, second) = (draw_template(), draw_template())
  parts = draw_parts(first)
  expect_agreement([first], parts.join(" "))
  expect_agreement([first], parts.join(""))
  expect_agreement([second, first, first], join_loosely(parts))

  // One part too many, or one in place of another, nearly matches.
  at = Sim.below(parts.size)
  extra = draw_text(draw_atom())
  expect_agreement(
    [first, second],
    join_loosely(parts[..at] + [extra] + parts[at + Sim.below(2)..]),
  )
}

test "the reader agrees with the model on names, and on what touches them" (_seed: u8) {
  atoms = one_of<List<Atom>>([[], [:amount], [:wording(".")], [:wording("*")], [:person]])
  var template = drawn_of(:status(:paid))
  for atom in [Atom.reference, Atom.person] + atoms { template = template.then(drawn_of(atom)) }

  for _ in 0..10 {
    parts = [draw_person()] + atoms.map(draw_text)
    expect_agreement([template], "A1 " + parts.join(" "))
    expect_agreement([template], "A1" + join_loosely(parts))
  }
}

test "the reader agrees with the model on dates, and on what could be their years" (_seed: u8) {
  gap = one_of<List<Atom>>([[], [:wording(",")], [:wording(".")], [:cut]])
  value = one_of<Atom>([:reference, :amount, :fee, :number, :grouped([4, 1])])
  var template = drawn_of(:status(:paid))
  for atom in [Atom.reference, Atom.date] + gap + [value] {
    template = template.then(drawn_of(atom))
  }

  template = template.then(draw_phrase(1))

  for _ in 0..10 {
    date = one_of<Text>(["Jan 9", "9 Jan", draw_text(:date)])
    year = one_word("2019 2020 2027 2027 2099 2100 2,027 2027.0 2027-A 2027_5").replace("_", " ")
    parts = [one_word("A1 2027"), date] + gap.map(draw_text) + [year, one_word("2027 . P 5")]
    expect_agreement([template], parts[..parts.size - Sim.below(2)].join(" "))
  }
}

test "the reader agrees with the model wherever a notice is cut off" (_seed: u8) {
  template = draw_marked_template()
  parts = draw_parts(template)
  chars = one_of([parts.join(" "), join_loosely(parts)]).char_list()
  for end in 0..=chars.size { expect_agreement([template], text_of(chars[..end])) }
}

// ---- What a cut leaves in doubt ----

fn draw_blank() -> Atom {
  one_of<Atom>([
    :name,
    :person,
    :person,
    :date,
    :date,
    :time,
    :code(4),
    draw_grouped(),
    draw_atom(),
  ])
}

// Spells out the start of a notice that opens with "Z9!", and reads that much as failed.
fn rival_of(start: Str) -> Drawn {
  words = tokens.split(start).map(token => token.text)[3..] + [Text("more")]
  opening: List<Atom> = [:status(:failed), :reference, :wording("!"), :cut]
  Drawn {
    source: `{status=failed} {reference}! {cut} ` + syntax.escape(words.join(" ")),
    sentences: [opening + words.map(word => Atom.wording(word))],
  }
}

fn with_opening(rest: Drawn) -> Drawn {
  Drawn { source: "Z9! ", sentences: [[:wording("Z"), :wording("9"), :wording("!")]] }.then(rest)
}

test "no start of a true notice gets another template's status" (_seed: u8) {
  for _ in 0..10 {
    rest = one_of([draw_template(1), drawn_of(draw_blank()).then(draw_template(0))])
    (own, whole) = (with_opening(rest).source, "Z9! {join_loosely(draw_parts(rest))}".char_list())
    if Reader.new([own]).read(text_of(whole), names) is :unmatched(_) { continue }

    for end in 4..=whole.size {
      start = text_of(whole[..end])
      rival = rival_of(start).source
      expect Reader.new([rival]).read(start, names) is :matched(_)
      expect Reader.new([rival, own]).read(start, names) is not :matched(_)
    }
  }
}

test "the reader agrees with the model on what could be half a blank" (_seed: u8) {
  blank = draw_blank()
  own = with_opening(drawn_of(blank).then(draw_template(0)))
  whole = "Z9! {draw_text(blank)} ".char_list()
  for end in 4..=whole.size {
    start = text_of(whole[..end])
    expect_agreement([rival_of(start), own], start)
  }
}
