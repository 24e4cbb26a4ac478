// Shows which sums the start of a number could go on to be.

part of values

// ---- A given sum ----

spec fn in_full(whole: [u8], centavos: Int) -> [u8] {
  whole + ".".bytes + zero_padded(centavos % 100, 2)
}

spec fn starts_in_full(start: [u8], whole: [u8], centavos: Int) -> Bool {
  start.size < whole.size + 3 and start.is_prefix_of(in_full(whole, centavos))
}

proof fn point_parts_a_sum(whole: [u8], fraction: [u8], centavos: Int) {
  require centavos >= 0, writes_pesos(whole, centavos / 100)
  claim writes_centavos(whole, centavos) == (centavos % 100 == 0)
  claim writes_centavos(whole + ".".bytes + fraction, centavos)
    == writes_fraction(fraction, centavos % 100)
}

proof fn full_start_could_go_on(start: [u8], whole: [u8], centavos: Int) {
  require centavos >= 0, writes_pesos(whole, centavos / 100)
  claim if starts_in_full(start, whole, centavos) { could_go_on(start, centavos) }

  if starts_in_full(start, whole, centavos) {
    full = in_full(whole, centavos)
    point_parts_a_sum(whole, zero_padded(centavos % 100, 2), centavos)
    prove start + full[start.size..] == full
  }
}

// ---- Any sum ----

spec fn zeros_finish(start: [u8], centavos: Int) -> Bool {
  writes_centavos(start + "0".bytes, centavos)
    or writes_centavos(start + "00".bytes, centavos)
    or writes_centavos(start + "000".bytes, centavos)
    or writes_centavos(start + ".0".bytes, centavos)
}

proof fn start_of_digits_is_whole(start: [u8], pesos: Int) {
  require pesos >= 0, start.size > 0, start.is_prefix_of(signed_decimal(pesos))
  claim any fewer in 0..=pesos { start == signed_decimal(fewer) }
  decreases pesos

  if start.size < signed_decimal(pesos).size { start_of_digits_is_whole(start, pesos / 10) }
}

spec fn last_three(pesos: Int) -> [u8] {
  [u8(48 + pesos / 100 % 10), u8(48 + pesos / 10 % 10), u8(48 + pesos % 10)]
}

proof fn last_comma(pesos: Int) {
  require pesos >= 1000
  claim decimal_with_commas(pesos)
    == decimal_with_commas(pesos / 1000) + ",".bytes + last_three(pesos)
}

spec fn zeros_fill_group(start: [u8], pesos: Int) -> Bool {
  full = decimal_with_commas(pesos)
  start == full
    or start + "0".bytes == full
    or start + "00".bytes == full
    or start + "000".bytes == full
}

proof fn zeros_fill_any_group(start: [u8], pesos: Int) {
  require pesos >= 0, start.size > 0, start.is_prefix_of(decimal_with_commas(pesos))
  claim any fewer in 0..=pesos { zeros_fill_group(start, fewer) }
  decreases pesos

  if pesos < 1000 {
    start_of_digits_is_whole(start, pesos)  // It has no comma.
  } else {
    last_comma(pesos)
    missing = decimal_with_commas(pesos).size - start.size
    if missing > 3 {
      zeros_fill_any_group(start, pesos / 1000)
    } else {
      fewer = pesos - match missing {
        0 => 0
        1 => pesos % 10
        2 => pesos % 100
        else => pesos % 1000
      }

      last_comma(fewer)
    }
  }
}

proof fn zeros_finish_whole(start: [u8], pesos: Int) {
  require pesos >= 0, start == signed_decimal(pesos) or zeros_fill_group(start, pesos)
  claim zeros_finish(start, pesos * 100)
}

proof fn zeros_finish_any_start(start: [u8], whole: [u8], centavos: Int) {
  require centavos >= 0, writes_pesos(whole, centavos / 100)
  require starts_in_full(start, whole, centavos)
  claim any least in 0..=centavos { zeros_finish(start, least) }

  pesos = centavos / 100
  if start.size == 0 {
    prove zeros_finish(start, 0)
  } else if start.size <= whole.size {
    if whole == signed_decimal(pesos) {
      start_of_digits_is_whole(start, pesos)
    } else {
      zeros_fill_any_group(start, pesos)
    }

    prove every fewer in 0..=pesos {
      if start == signed_decimal(fewer) or zeros_fill_group(start, fewer) {
        zeros_finish(start, fewer * 100)
      }
    } by {
      zeros_finish_whole(start, fewer)
    }
  } else {
    least = if start.size == whole.size + 1 { pesos * 100 } else { centavos - centavos % 10 }
    fraction = start[whole.size + 1..] + "0".bytes
    point_parts_a_sum(whole, fraction, least)
    prove start + "0".bytes == whole + ".".bytes + fraction
    prove zeros_finish(start, least)
  }
}

proof fn two_ways_cover_all(start: [u8], centavos: Int) {
  claim could_go_on(start, centavos)
    == (centavos >= 0
      and (starts_in_full(start, signed_decimal(centavos / 100), centavos)
        or starts_in_full(start, decimal_with_commas(centavos / 100), centavos)))

  // The pesos are written without commas, or with them.
  if centavos >= 0 {
    full_start_could_go_on(start, signed_decimal(centavos / 100), centavos)
    full_start_could_go_on(start, decimal_with_commas(centavos / 100), centavos)
  }
}

proof fn zeros_cover_all(start: [u8], centavos: Int) {
  require could_go_on(start, centavos)
  claim any least in 0..=centavos { zeros_finish(start, least) }

  digits = signed_decimal(centavos / 100)
  is_plain = starts_in_full(start, digits, centavos)
  zeros_finish_any_start(
    start,
    if is_plain { digits } else { decimal_with_commas(centavos / 100) },
    centavos,
  )
}
