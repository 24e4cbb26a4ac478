// Says what one example can show about whether a number is a day or a labeled value. Three steps of
// a proposal ask that, each for its own reason:
// - cutting.stet asks `date_may_take` while it makes the pieces. That only rules a day out.
// - days.stet asks `could_be_either` about the numbers around a month, whichever way they were cut.
//   Two of those would make the cut a guess, so other examples have to settle it.
// - places.stet asks `stays_in_date` about a number that a date has taken. That rules a sum out,
//   whatever other examples have in the same place.

import ../reading/tokens { Token }
import ./currency { Currency }
import ./finding { Found }
import ./pieces { Blank, Piece }

// No day is zero, and none is a sum that may have its currency.
pub fn date_may_take(all: [Token], found: Found, at: Size) -> Bool {
  not is_zero(all[at]) and currency_of_sum(all, found, at) == :absent
}

// The same for a time, though an hour may be zero.
pub fn time_may_take(all: [Token], found: Found, at: Size) -> Bool {
  currency_of_sum(all, found, at) == :absent
}

// Whether a number could be a labeled value, and could instead be a day since that value is also
// elsewhere. `unique` has the values that aren't. An unclear currency keeps a date from taking the
// number, but it isn't enough to show that the number is the sum.
pub fn could_be_either(all: [Token], found: Found, unique: [Blank], at: Size) -> Bool {
  not found[at].is_empty()
    and not found[at].any(blank => unique.has(blank))
    and has_size_of_day(all[at])
    and not is_zero(all[at])
    and currency_of_sum(all, found, at) != :own
}

// A day or an hour often equals a small fee by chance, so it stays in its date or its time. But
// "15 Jan" may be a fee and the start of a date, and "May 15" is also how Filipino gives one.
pub fn stays_in_date(all: [Token], date: Piece, at: Size) -> Bool {
  may_be_sum = date.end == date.start + 2 and (at == date.start or all[date.start].key == "may")
  has_size_of_day(all[at]) and not may_be_sum
}

// A currency counts only for a labeled sum, since it may belong to the number on its other side, as
// in "500 PHP 9 Jan".
fn currency_of_sum(all: [Token], found: Found, at: Size) -> Currency {
  is_sum = found[at].has(:amount) or found[at].has(:fee)
  if is_sum { currency.of_number(all, at) } else { :absent }
}

fn is_zero(number: Token) -> Bool { number.text == "0" }

fn has_size_of_day(number: Token) -> Bool { number.text.size <= 2 }
