// A slow model of reading, written from README.md and NOTES.md. It shares no code with the library,
// and has no tokens or steps: it tries each part of a sentence on every run of characters.

import unicode
import ../reading/notice { Notice, Pesos, Status }

// One part of a sentence, which is a template with no choices left.
pub type Atom =
  // A single word, number or symbol.
  | wording(Text)
  | status(Status)
  | no_fee
  | cut
  // Where the template had an opening bracket.
  | choice
  | reference
  | grouped(List<Size>)
  | amount
  | fee
  | name
  | person
  | date
  | time
  | number
  | code(Size)

// ---- Words ----

// Has one byte for each character: a for an ASCII letter, n for another letter or an accent, 9 for
// a digit and a space for whitespace. The marks that matter are themselves, and the rest are #.
fn mask(chars: [Char]) -> Text {
  chars
    .map(char => match char {
      'a'..='z' | 'A'..='Z' => "a"
      '0'..='9' => "9"
      '-' | ',' | '.' | '/' | ':' => "{char}"
      ' ' | '\n' | '\u{a0}' => " "
      else => if unicode.is_letter(char) or char == '\u{303}' { "n" } else { "#" }
    })
    .join("")
}

// Whether a text with this mask can be cut here without cutting a word or a number.
fn is_edge(masked: Str, at: Size) -> Bool {
  (before, after) = (masked[..at], masked[at..])
  is_in_word = before.last_bytes(1) is "a" | "n" and after.first_bytes(1) is "a" | "n"
  is_in_number = (before.ends_with("9")
      and (after.starts_with("9") or after.first_bytes(2) is ",9" | ".9"))
    or (before.last_bytes(2) is "9," | "9." and after.starts_with("9"))
  not is_in_word and not is_in_number
}

fn words(chars: [Char]) -> List<Text> {
  masked = mask(chars)
  var spaced = ""
  for at, char in chars {
    if is_edge(masked, at) { spaced.push(' ') }
    if masked[at] != ' ' { spaced.push_char(char) }
  }

  spaced.words().map(word => Text(word))
}

fn plain_words(chars: [Char]) -> List<Text> {
  words(chars).map(word => unicode.lower(word).replace("n\u{303}", "ñ").replace("’", "'"))
}

// ---- What each blank takes ----

// A run of a message's characters, with the masks of the run and of all that's on each side of it.
data Run { chars: List<Char>, before: Text, inside: Text, after: Text }

fn Run.text(self) -> Text { @chars.map(char => "{char}").join("") }

fn is_word_part(masked: Str) -> Bool { masked is "a" | "n" | "9" }

fn Run.is_whole_word(self) -> Bool {
  not is_word_part(@before.last_bytes(1)) and not is_word_part(@after.first_bytes(1))
}

fn is_letters_and_digits(masked: Str) -> Bool {
  not masked.is_empty() and masked.bytes.all(byte => byte is 'a' | '9')
}

fn Run.has_edges_of_reference(self) -> Bool {
  // It may follow letters, as in "Ref12345", if those begin their word.
  nearest = @before.bytes.last_where(byte => byte is not 'a' | 'n')
  nearest != '9' and not is_word_part(@after.trim_prefix("-").first_bytes(1))
}

fn Run.is_reference(self) -> Bool {
  @inside.has('9')
    and @inside.split('-').all(part => is_letters_and_digits(part))
    and @has_edges_of_reference()
}

fn Run.is_grouped_reference(self, sizes: [Size]) -> Bool {
  @inside.words().map(group => Text(group)) == sizes.map(size => "9".repeat(size))
    and @has_edges_of_reference()
}

fn Run.sum(self) -> Pesos? {
  if " {@before}".last_bytes(2) is " -" | " ." { return none }

  (whole, fraction) = @inside.cut('.')
  groups = whole.split(',').list()
  is_plain = not whole.is_empty() and whole.bytes.all(byte => byte == '9')
  is_grouped = groups[0] is "9" | "99" | "999" and groups[1..].all(group => group == "999")
  places = fraction else "99"
  if not (is_plain or is_grouped) or places is not "9" | "99" { return none }
  if @chars[0] == '0' and whole != "9" { return none }

  digits = @text().replace(",", "").replace(".", "") + "0".repeat(2 - (fraction else "").size)
  Pesos.units(try digits.to_int())
}

pub const months = `january february march april may june july august september october november`
  + ` december jan feb mar apr jun jul aug sep sept oct nov dec enero pebrero marso abril mayo`
  + ` hunyo hulyo agosto setyembre oktubre nobyembre disyembre`

// Writes the run with 9 for one or two digits, Y for four, and no spaces but those between numbers.
fn Run.form(self) -> Text {
  var form = ""
  for word in plain_words(@chars) {
    if form.last_bytes(1) is "9" | "Y" and word[0].is_digit() { form.push(' ') }
    form.add(
      if months.words().has(word) {
        "Jan"
      } else if word is "am" | "pm" | "nn" {
        "PM"
      } else {
        mask(word.char_list()).replace("9999", "Y").replace("99", "9")
      }
    )
  }

  form
}

fn is_date(form: Str) -> Bool {
  ["/", "-", "."].any(mark => form.replace(mark, "_") is "9_9_9" | "9_9_Y" | "Y_9_9")
    or form.replace("Jan.", "Jan") is "Jan9" | "Jan9 Y" | "Jan9,Y"
    or form.replace("Jan.", "Jan") is "9JanY" | "9Jan,Y"
    or form is "9Jan" | "9-Jan-9" | "9-Jan-Y"
}

fn has_decimals(word: Text) -> Bool { word[0].is_digit() and word.split('.').count() == 2 }

fn Run.part(self, start: Size, end: Size) -> Run {
  Run {
    chars: copy @chars[start..end],
    before: @before + @inside[..start],
    inside: @inside[start..end],
    after: @inside[end..] + @after,
  }
}

fn plain_name(text: Str) -> Text { unicode.lower(text).replace("\u{303}", "").replace("ñ", "n") }

fn is_letters(word: Str) -> Bool { mask(word.char_list()).bytes.all(byte => byte is 'a' | 'n') }

fn Run.is_whole(self, word: Str) -> Bool {
  plain_words(@chars).map(plain_name) == plain_words(word.char_list()).map(plain_name)
}

fn Run.is_masked(self, word: Str) -> Bool {
  (shown, letters) = (plain_name(@text()), plain_name(word))
  if not is_letters(word) or shown.size != letters.size { return false }
  for at, letter in letters.bytes {
    if shown[at] != letter and (at == 0 or shown[at] != '*') { return false }
  }

  @after.first_bytes(1) is not "a" | "n"
}

fn Run.is_initial(self, word: Str) -> Bool {
  initial = plain_name(word)[..1]
  written = plain_name(words(@chars).join(""))
  is_letters(word)
    and (written == initial or written == "{initial}.")
    and not @before.ends_with("9")
    and not (written == initial and @after.starts_with("9"))
}

// An empty word is the comma. If `may_stop`, an initial may stand for all the words that are left.
fn Run.has_words(self, name: [Text], may_stop: Bool, is_spelled: Bool) -> Bool {
  word = name.first() else return is_spelled and @chars.is_empty()
  start = @inside.skip(0, " ")
  for end in start + 1..=@chars.size {
    if @inside[end - 1] == ' ' or not is_edge(@inside, end) { continue }

    (part, rest) = (@part(start, end), @part(end, @chars.size))
    fits = if word.is_empty() {
      part.text() == "," and rest.has_words(name[1..], may_stop, is_spelled)
    } else {
      ((part.is_whole(word) or part.is_masked(word)) and rest.has_words(name[1..], may_stop, true))
        or (part.is_initial(word) and rest.has_words(name[1..], may_stop, is_spelled))
        or (part.is_initial(word) and may_stop and rest.has_words([], may_stop, is_spelled))
    }

    if fits { return true }
  }

  false
}

fn Run.is_person(self, name: Str) -> Bool {
  parts = name.words().map(word => Text(word))
  for cut in 1..parts.size {
    if @has_words(parts[cut..] + [""] + parts[..cut], false, false) { return true }
  }

  @has_words(parts, true, false)
}

fn takes(atom: Atom, run: Run, names: [Text]) -> Bool {
  match atom {
    :wording(word) => plain_words(run.chars) == plain_words(word.char_list())
    :status(_) | :no_fee | :cut | :choice => false
    :reference => run.is_reference()
    :grouped(sizes) => run.is_grouped_reference(sizes)
    :amount | :fee => run.sum() is not none
    :name => names.any(name => plain_words(run.chars) == plain_words(name.char_list()))
    :person => names.any(name => run.is_person(name))
    :date => is_date(run.form()) and not words(run.chars).any(has_decimals)
    :time => run.form() is "9:9" | "9:9:9" | "9PM" | "9:9PM" | "9:9:9PM"
    :number => run.inside.starts_with("9") and words(run.chars).size == 1
    :code(size) => run.is_whole_word()
      and run.inside.size == size
      and run.inside.has('9')
      and is_letters_and_digits(run.inside)
  }
}

// ---- Laying a sentence beside a message ----

// A start of a sentence that fits the characters before `end`, with every value that it gave.
data Way {
  end: Size = 0,
  statuses: List<Status> = [],
  references: List<Text> = [],
  amounts: List<Pesos> = [],
  fees: List<Pesos> = [],
  is_past_mark: Bool = false,
  may_stop: Bool = true,
  // Where each of its dates starts, and whether one of those could have had a value as its year.
  dates: List<Size> = [],
  takes_year: Bool = false,
}

fn is_year_of_date(message: [Char], date_start: Size, value: Run) -> Bool {
  chars = message[date_start..value.before.size + value.chars.size]
  value.inside == "9999"
    and "2020" <= value.text() <= "2099"
    and takes(:date, Run { chars, before: "", inside: mask(chars), after: "" }, [])
}

fn Way.follow(self, atom: Atom, message: [Char], names: [Text]) -> List<Way> {
  if atom is :status(status) { return [Way { ..self, statuses: @statuses + [status] }] }
  if atom is :no_fee { return [Way { ..self, fees: @fees + [0] }] }

  if atom is :cut { return [Way { ..self, is_past_mark: true }] }
  if atom is :choice {
    return [Way { ..self, may_stop: @may_stop and not (@is_past_mark and @is_at_end(message)) }]
  }

  masked = mask(message)
  start = masked.skip(@end, " ")
  var ways = List<Way>()
  for end in start + 1..=message.size {
    if masked[end - 1] == ' ' or not is_edge(masked, end) { continue }

    run = Run {
      chars: copy message[start..end],
      before: masked[..start],
      inside: masked[start..end],
      after: masked[end..],
    }

    if not takes(atom, run, names) { continue }

    var way = Way { ..self, end }
    if atom is :date { way.dates.push(start) }
    if atom is :reference | :amount | :fee and @dates.any(at => is_year_of_date(message, at, run)) {
      way.takes_year = true
    }

    if atom is :reference { way.references.push(run.text()) }
    if atom is :grouped(_) { way.references.push(words(run.chars).join("")) }
    if atom is :amount and run.sum() is some(amount) { way.amounts.push(amount) }
    if atom is :fee and run.sum() is some(fee) { way.fees.push(fee) }
    ways.push(way)
  }

  ways
}

fn Way.agrees_with_itself(self) -> Bool {
  @statuses.all(status => status == @statuses[0])
    and @references.all(reference => reference == @references[0])
    and @amounts.all(amount => amount == @amounts[0])
    and @fees.all(fee => fee == @fees[0])
}

fn Way.is_at_end(self, message: [Char]) -> Bool { words(message[@end..]).is_empty() }

fn Way.notice(self) -> Notice {
  Notice {
    status: @statuses[0],
    reference: @references[0],
    amount: @amounts.first(),
    fee: @fees.first(),
  }
}

// ---- Messages that may have been cut off ----

fn endings_of(text: Str) -> List<Text> {
  chars = text.char_list()
  List.filled_by(chars.size, at => chars[at..].map(char => "{char}").join(""))
}

// Whether the atom would take all the rest of the message, if that had one of these endings.
fn Way.could_finish(self, atom: Atom, message: [Char], endings: [Text]) -> Bool {
  masked = mask(message)
  kept = if message.last() == ' ' { message.size } else { masked.trim_end().size }
  endings.any(ending => {
    longer = message[..kept] + ending.char_list()
    @follow(atom, longer, []).any(way => way.end == longer.size and way.agrees_with_itself())
  })
}

fn Way.could_finish_sum(self, atom: Atom, message: [Char]) -> Bool {
  known = if atom is :amount { @amounts.first() } else { @fees.first() }
  sum = known else return @could_finish(atom, message, endings_of(".5") + endings_of("555"))
  @could_finish(atom, message, endings_of(sum.text()) + endings_of(sum.text().with_commas()))
}

// Whether the atom would give a new value, and the partner may have written more of it.
fn Way.may_give_short_value(self, atom: Atom, message: [Char]) -> Bool {
  match atom {
    :amount => @amounts.is_empty() and @could_finish_sum(atom, message)
    :fee => @fees.is_empty() and @could_finish_sum(atom, message)
    :reference | :grouped(_) if @references.is_empty() => {
      is_digits = mask(message[@end..]).bytes.all(byte => byte is '9' | ' ')
      is_digits or @could_finish(:reference, message, ["5"])
    }
    else => false
  }
}

// After a mark, a value that's in doubt isn't read. Before one, it needs a whole message.
fn Way.follow_with_care(self, atom: Atom, message: [Char], names: [Text]) -> List<Way> {
  if not @may_give_short_value(atom, message) { return @follow(atom, message, names) }
  if @is_past_mark { return [] }
  Way { ..self, may_stop: false }.follow(atom, message, names)
}

fn Way.stops_in(self, atom: Atom, message: [Char]) -> Bool {
  if not @is_past_mark or not @may_stop or atom is :status(_) | :no_fee | :cut { return false }
  @is_at_end(message) or match atom {
    :wording(word) => @could_finish(atom, message, endings_of(word))
    :amount | :fee => @could_finish_sum(atom, message)
    :reference => @could_finish(atom, message, endings_of(@references[0]))
    :grouped(sizes) => {
      so_far = words(message[@end..]).join("")
      groups = sizes.map(size => "5".repeat(size)).join(" ")
      @references[0].starts_with(so_far)
        and @references[0] != so_far
        and Way { end: @end }.could_finish(atom, message, endings_of(groups))
    }
    :number => words(message[@end..]).size > 1 and @could_finish(atom, message, ["5"])
    else => false
  }
}

// ---- What a message could be the start of ----

// Whether the atom would take all the rest of the message with one of these endings. It's for the
// details, which give no value but have many endings.
fn Way.could_take(self, atom: Atom, message: [Char], endings: [Text], names: [Text]) -> Bool {
  masked = mask(message)
  kept = if message.last() == ' ' { message.size } else { masked.trim_end().size }
  start = masked.skip(@end, " ")
  endings.any(ending => {
    chars = message[start..kept] + ending.char_list()
    takes(atom, Run { chars, before: masked[..start], inside: mask(chars), after: "" }, names)
  })
}

// Finishes the message's last word or number, and then adds any of the rest of a sample.
fn date_and_time_endings(message: [Char], samples: [Text]) -> List<Text> {
  last = plain_words(message).last() else ""
  rests = "{months} am pm nn".words().filter_map(word => word.strip_prefix(last))
  tails = samples.flat_map(sample => endings_of(sample)) + [""]
  (rests.map(rest => Text(rest)) + ["", "5", "55", "555", ".5"]).flat_map(rest => {
    tails.map(tail => rest + tail)
  })
}

// A name may be in any order, and may have its accents apart from their letters.
fn name_endings(name: Str) -> List<Text> {
  parts = name.words().map(word => Text(word))
  orders = List.filled_by(parts.size, at => "{parts[at..].join(" ")}, {parts[..at].join(" ")}")
  (orders + [Text(name)]).flat_map(order => endings_of(unicode.nfd(order)))
}

fn Way.runs_out_in(self, atom: Atom, message: [Char], names: [Text]) -> Bool {
  @is_at_end(message) or match atom {
    :wording(word) => @could_finish(atom, message, endings_of(unicode.nfd(word)))
    :reference if @references.is_empty() => @could_finish(atom, message, ["5"])
    :grouped(sizes) if @references.is_empty() =>
      @could_finish(atom, message, endings_of(sizes.map(size => "5".repeat(size)).join(" ")))
    :name | :person => @could_take(atom, message, names.flat_map(name => name_endings(name)), names)
    :date => {
      samples: List<Text> = ["/5/5", "-5-5", ". 5. 5", " Jan 5555", "-Jan-5"]
      @could_take(atom, message, date_and_time_endings(message, samples), [])
    }
    :time => @could_take(atom, message, date_and_time_endings(message, [":5"]), [])
    :code(size) => @could_take(atom, message, endings_of("5".repeat(size)), [])
    else => Way { ..self, is_past_mark: true }.stops_in(atom, message)
  }
}

// Whether the rest of a sentence could be written, and would leave out or change one of the values.
fn Way.could_end_otherwise(self, rest: [Atom], notice: Notice) -> Bool {
  var way = copy self
  for atom in rest {
    if atom is :status(status) { way.statuses.push(status) }
    if atom is :no_fee { way.fees.push(0) }
    if atom is :grouped(sizes) and @references.first() is some(known) {
      if mask(known.char_list()) != "9".repeat(sizes.sum()) { return false }
    }
  }

  has_all = way.statuses.first() == notice.status
    and way.references.first() == notice.reference
    and (notice.amount is none or way.amounts.first() == notice.amount)
    and (notice.fee is none or way.fees.first() == notice.fee)
  way.agrees_with_itself() and not has_all
}

fn leaves_in_doubt(sentence: [Atom], message: [Char], names: [Text], notice: Notice) -> Bool {
  var ways: List<Way> = [Way {}]
  for at, atom in sentence {
    for way in ways.filter(each => each.could_end_otherwise(sentence[at..], notice)) {
      if way.runs_out_in(atom, message, names) { return true }
    }

    ways = ways.flat_map(way => way.follow(atom, message, names))
  }

  false
}

// ---- The verdict ----

pub data Verdict {
  // Each different reading, with the position of the first template that gives it.
  readings: Map<Notice, Size>,
  // The first word that no sentence gets past.
  stopped_at: Text,
}

// Each template is given as all of its sentences.
pub fn read(templates: [List<List<Atom>>], text: Str, names: [Text]) -> Verdict {
  message = text.char_list()
  var readings = Map<Notice, Size>(), furthest: Size = 0, needs_year = true, is_whole = false
  for index, sentences in templates {
    for sentence in sentences {
      var ways: List<Way> = [Way {}], cut_off = List<Way>()
      for atom in sentence {
        cut_off.append(ways.filter(way => way.stops_in(atom, message)))
        ways = ways.flat_map(way => if sentence.has(:cut) {
          way.follow_with_care(atom, message, names)
        } else {
          way.follow(atom, message, names)
        })

        ways.retain(way => way.agrees_with_itself())
        for way in ways { furthest = max(furthest, way.end) }
      }

      ways.retain(way => way.is_at_end(message))
      if ways.any(way => not way.takes_year) { is_whole = true }
      for way in cut_off + ways {
        if not way.takes_year { needs_year = false }
        if not readings.has(way.notice()) { readings[way.notice()] = index }
      }
    }
  }

  if readings.keys() is [only] and not is_whole {
    all = templates.flat_map(sentences => sentences)
    if needs_year or all.any(sentence => leaves_in_doubt(sentence, message, names, only)) {
      readings.clear()
    }
  }

  Verdict { readings, stopped_at: words(message[furthest..]).first() else "" }
}
