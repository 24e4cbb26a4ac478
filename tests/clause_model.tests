// Draws examples that differ here and there, writes out every way through their template, and looks
// for each of its clauses among the examples.

import ../learning/proposal { Example }
import ../reading/details { Message }
import ../reading/notice { Notice, Pesos, Status }
import ../reading/reader { Reader }
import ../reading/template { Blank, Step, Template }
import ../reading/tokens
import ../reading/values

// A # is a digit that differs from one notice to the next. Only five of these end a clause, though
// several others have the same marks inside them.
table Word    | pattern: Str   | blank: Blank?     | ends_clause: Bool {
  paid        | "paid"         | none              | false
  hindi       | "hindi"        | none              | false
  held        | "held"         | none              | false
  currency    | "PHP"          | none              | false
  colon       | ":"            | none              | false
  bracket     | "("            | none              | false
  reference   | "PH-#"         | :reference        | false
  amount      | "1,50#.50"     | :amount           | false
  fee         | "10#"          | :fee              | false
  person      | "Sy, Luz Jr."  | :detail(:name)    | false
  masked      | "T**, B. C."   | :detail(:person)  | false
  date        | "Jan. #, 2027" | :detail(:date)    | false
  time        | "3:1# PM"      | :detail(:time)    | false
  number      | "9,00#"        | :detail(:number)  | false
  code        | "7F#A"         | :detail(:code(4)) | false
  period      | "."            | none              | true
  comma       | ","            | none              | true
  semicolon   | ";"            | none              | true
  exclamation | "!"            | none              | true
  question    | "?"            | none              | true
}

fn Word.written(self, digit: Int) -> Text { @pattern.replace("#", "{digit}") }

fn Word.is_symbol(self) -> Bool { @ends_clause or self is :colon | :bracket }

// Whether a word is still itself if it follows the text with no space. "5,7" is one number, "held5"
// is a code, and README.md says that " .50" is no sum.
fn can_touch(text: Str, last: Word, word: Word) -> Bool {
  is_sum = word is :amount | :fee
  if last is :period | :comma and word.pattern[0].is_digit() {
    before_mark = " {text}"[text.size - 1]
    return not before_mark.is_digit() and not (is_sum and last == :period and before_mark == ' ')
  }

  word.is_symbol() or last.is_symbol() or last == :person or (last == :currency and is_sum)
}

data Sample {
  status: Status,
  words: List<Word>,
  // Whether each word goes without a space before it, where it can.
  are_tight: List<Bool>,
  digit: Int,
}

fn Sample.message(self) -> Text {
  var message = ""
  for at, word in @words {
    needs_space = at > 0 and not (@are_tight[at] and can_touch(message, @words[at - 1], word))
    if needs_space { message.push(' ') }
    message.add(word.written(@digit))
  }

  message
}

fn Sample.example(self) -> Example {
  Example {
    message: @message(),
    names: [Word.person.written(@digit), "Ben Co Tan"],
    labels: Notice {
      status: @status,
      reference: Word.reference.written(@digit),
      amount: if @words.has(:amount) { Pesos.units(150_050 + 100 * @digit) } else { none },
      fee: if @words.has(:fee) { Pesos.units(10_000 + 100 * @digit) } else { none },
    },
  }
}

// ---- Drawing the examples ----

// Each bit of `left_out` drops the word from one example, and each of `tight` drops its space.
data Spot { word: Word, left_out: u8?, tight: u8 }

type Spots = List<Spot> where it.size <= 6

// With few statuses, several examples often share one.
type Verdict = Status where it is :paid | :failed | :reversed
type Verdicts = List<Verdict> where 2 <= it.size <= 6

data Partner { before: Spots, tight: u8, after: Spots, statuses: Verdicts }

fn has_bit(bits: u8, at: Int) -> Bool { ((bits >> at) & 1) == 1 }

fn Partner.samples(self) -> List<Sample> {
  spots = @before + [Spot { word: :reference, left_out: none, tight: @tight }] + @after
  List.filled_by(@statuses.size, row => {
    own = spots.filter(spot => not has_bit(spot.left_out else 0, row))
    Sample {
      status: @statuses[row],
      words: own.map(spot => spot.word),
      are_tight: own.map(spot => has_bit(spot.tight, row)),
      digit: row + 1,
    }
  })
}

// ---- The model ----

fn ways_from(steps: [Step], at: Size) -> List<List<Step>> {
  step = steps.get(at) else return [[]]
  if step is :branch(targets) { return targets.flat_map(target => ways_from(steps, target)) }
  ways_from(steps, at + 1).map(rest => [step] + rest)
}

fn is_mark(step: Step) -> Bool {
  Word.all.any(word => word.ends_clause and step == :wording(word.pattern))
}

// If an example gives a sum twice, another may show that one of the two is just a number. A name
// that's written as passed may share its place with one that isn't.
fn Word.fits(self, blank: Blank) -> Bool {
  @blank == blank
    or (self is :amount | :fee and blank == :detail(:number))
    or (self == :person and blank == :detail(:person))
}

// Whether the steps are these words and no others, each as itself or as its blank.
fn is_worded_as(steps: [Step], words: [Word], digit: Int) -> Bool {
  var at = 0
  for word in words {
    if steps.get(at) is some(:blank(blank)) and word.fits(blank) {
      at += 1
      continue
    }

    for token in tokens.split(word.written(digit)) {
      if steps.get(at) != :wording(token.key) { return false }
      at += 1
    }
  }

  at == steps.size
}

fn Sample.has_clause(self, clause: [Step]) -> Bool {
  @words.split_where(word => word.ends_clause).any(words => is_worded_as(clause, words, @digit))
}

// Whether the template for these examples alone would already give the other a wrong reading.
fn contradicts(examples: [Example], other: Example) -> Bool {
  match Reader.new([proposal.propose(examples)]).read(other.message, other.names) {
    :matched(reading) => reading.notice != other.labels
    :ambiguous(_) => true
    :unmatched(_) => false
  }
}

test "each clause that a status accepts is worded as in one of its examples" (partner: Partner) {
  samples = partner.samples()
  examples = samples.map(sample => sample.example())
  source = proposal.propose(examples) catch refusal {
    expect refusal is :contradiction(a, b) and contradicts([examples[a]], examples[b])
    return
  }

  for way in ways_from(Template.parse(source).steps, 0) {
    same_status = samples.filter(sample => way.has(:status(sample.status)))
    for clause in way.filter(step => step is not :status(_)).split_where(is_mark) {
      expect same_status.any(sample => sample.has_clause(clause))
    }
  }

  // The wording isn't kept by giving up the blanks. A number or a code may stay as it was written.
  learned = Reader.new([source])
  for sample in samples.filter(each => not each.words.has(:number) and not each.words.has(:code)) {
    later = Sample { ..sample, digit: 9 }.example()
    expect learned.read(later.message, later.names) is :matched(reading)
      and reading.notice == later.labels
  }
}

// ---- Fragments that run together ----

// These join into other words, numbers, dates and codes, so only the library can say where an
// example's blanks are. That makes the check below looser than the one above: it takes any mark
// for the end of an example's clause, even one that's inside a date.
table Fragment | text: Str {
  space        | " "
  paid         | "paid"
  un           | "un"
  hindi        | " hindi "
  peso         | "P"
  five         | "5"
  seven        | "7"
  zero         | "0"
  year         | "2027"
  may          | "May"
  pm           | "PM"
  ana          | "Ana"
  tilde        | "\u{303}"
  period       | "."
  comma        | ","
  exclamation  | "!"
  hyphen       | "-"
  colon        | ":"
  bar          | "|"
}

data Scrap { fragment: Fragment, left_out: u8? }

type Scraps = List<Scrap> where it.size <= 8

fn glue(scraps: [Scrap], row: Size) -> Text {
  scraps
    .filter(scrap => not has_bit(scrap.left_out else 0, row))
    .map(scrap => scrap.fragment.text)
    .join("")
}

fn has_sum(text: Str, sum: Pesos) -> Bool {
  all = tokens.split(text)
  List.filled_by(all.size, at => values.pesos_at(all, at)).has(sum)
}

fn ends_of(step: Step, message: Message, at: Size) -> List<Size> {
  match step {
    :wording(key) if message.tokens.get(at)?.key == key => [at + 1]
    :blank(:reference) if values.reference_at(message.tokens, at) is some(found) => [found.end]
    :blank(:amount | :fee) if values.pesos_at(message.tokens, at) is not none => [at + 1]
    :blank(:detail(detail)) => message.ends_of(detail, at)
    else => []
  }
}

fn has_clause(example: Example, clause: [Step]) -> Bool {
  message = Message.new(example.message, example.names)
  var edges: List<Int> = [-1, message.tokens.size]
  for at, token in message.tokens {
    if is_mark(:wording(token.key)) { edges.push(at) }
  }

  var ends = edges.filter_map(edge => Size.of(edge + 1))
  for step in clause { ends = ends.flat_map(at => ends_of(step, message, at)) }
  ends.any(end => edges.has(end))
}

// Whether "May" stands between two labeled sums, either of which could then be its day.
fn has_doubtful_day(example: Example) -> Bool {
  all = tokens.split(example.message)
  are_sums = List.filled_by(all.size, at => values.pesos_at(all, at) is some(5 | 7))
  for at in 1..all.size {
    after = if all.get(at + 1)?.key == "." { at + 2 } else { at + 1 }
    if all[at].key == "may" and are_sums[at - 1] and are_sums.get(after) == true { return true }
  }

  false
}

test "clauses aren't mixed where fragments run together" (
  before: Scraps,
  after: Scraps,
  statuses: Verdicts,
) {
  expect_whole_clauses(before, after, statuses)
}

test "fragments that put a month between two sums may be unclear, or contradict another example" {
  five = Scrap { fragment: :five, left_out: none }
  may = Scrap { fragment: :may, left_out: none }
  expect_whole_clauses([], [five, may, five], [:paid, :paid])

  year = Scrap { fragment: :year, left_out: 9 }
  expect_whole_clauses([], [five, year, may, five], [:paid, :paid, :failed, :failed])
}

fn expect_whole_clauses(before: Scraps, after: Scraps, statuses: Verdicts) {
  examples = List.filled_by(statuses.size, row => {
    message = "{glue(before, row)} R{row}9X {glue(after, row)}"
    Example {
      message,
      names: ["Ana"],
      labels: Notice {
        status: statuses[row],
        reference: "R{row}9X",
        amount: if has_sum(message, 5) { 5 } else { none },
        fee: if has_sum(message, 7) { 7 } else { none },
      },
    }
  })

  source = proposal.propose(examples) catch refusal {
    if refusal is :unclear(at) {
      expect has_doubtful_day(examples[at])
    } else if refusal is :contradiction(a, b) and has_doubtful_day(examples[a]) {
      // This one has a template only beside a like example.
      expect examples.filter(like => like.labels.status == statuses[a]).any(like => {
        contradicts([examples[a], like], examples[b]) catch _ { false }
      })
    } else {
      expect refusal is :contradiction(a, b) and contradicts([examples[a]], examples[b])
    }

    return
  }

  for way in ways_from(Template.parse(source).steps, 0) {
    same_status = examples.filter(example => way.has(:status(example.labels.status)))
    for clause in way.filter(step => step is not :status(_)).split_where(is_mark) {
      expect same_status.any(example => has_clause(example, clause))
    }
  }
}
