// Shows what follows from the forms of a name.

part of people

proof fn dead_end_leads_nowhere(
  message: [Token],
  from: Way,
  name: [Token],
  first: Int,
  stuck: Int,
  last: Int,
) {
  require first <= stuck <= last
  require every to: Way { not leads_to(message, from, to, name, first, stuck) }
  claim every to: Way { not leads_to(message, from, to, name, first, last) }
  decreases last - stuck

  if stuck < last {
    dead_end_leads_nowhere(message, from, name, first, stuck, last - 1)
  }
}

// ---- A name that's written as it was passed is one of its forms ----

pub proof fn passed_name_is_person(message: [Token], start: Size, end: Size, name: [Token]) {
  require start < end <= message.size and end - start == name.size
  require every at, token in name { message[start + at].key == token.key }
  claim is_person_at(message, start, end, name)

  whole_tokens_lead_on(message, start, end, name)
}

proof fn whole_tokens_lead_on(message: [Token], start: Size, end: Size, name: [Token]) {
  require start <= end <= message.size and end - start <= name.size
  require every at in 0..end - start { message[start + at].key == name[at].key }
  claim leads_to(
    message,
    Way { end: start },
    Way { end, is_spelled: start < end },
    name,
    0,
    end - start,
  )
  decreases end

  if start < end { whole_tokens_lead_on(message, start, end - 1, name) }
}

// ---- No form has a stray word ----

spec fn moves_on(message: [Token], from: Way, to: Way) -> Bool {
  to == from or from.end < to.end <= message.size
}

proof fn way_has_no_stray_word(
  message: [Token],
  from: Way,
  to: Way,
  name: [Token],
  first: Int,
  last: Int,
) {
  require leads_to(message, from, to, name, first, last)
  claim has_no_stray_word(message, from.end, to.end, name) and moves_on(message, from, to)
  decreases last - first

  if first < last {
    prove every before: Way {
      if leads_to(message, from, before, name, first, last - 1) {
        has_no_stray_word(message, from.end, before.end, name) and moves_on(message, from, before)
      }
    } by {
      way_has_no_stray_word(message, from, before, name, first, last - 1)
    }
  }
}

proof fn person_has_no_stray_word(message: [Token], start: Size, end: Size, name: [Token]) {
  require is_person_at(message, start, end, name)
  claim has_no_stray_word(message, start, end, name) and start < end <= message.size

  prove every from: Way {
    every to: Way {
      every first in 0..=name.size {
        every last in 0..=name.size {
          if leads_to(message, from, to, name, first, last) {
            has_no_stray_word(message, from.end, to.end, name) and moves_on(message, from, to)
          }
        }
      }
    }
  } by {
    way_has_no_stray_word(message, from, to, name, first, last)
  }
}
