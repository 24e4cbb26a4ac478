fn keys(text: Str) -> List<Text> { split(text).map(token => token.key) }

expect keys("") == []
expect keys("Paid PHP1,500.00.") == ["paid", "php", "1,500.00", "."]
expect keys("Ref#AB-12, 5.") == ["ref", "#", "ab", "-", "12", ",", "5", "."]
expect keys("wasn’t “paid”") == keys("wasn't \"paid\"")
expect keys("PARAÑAQUE") == keys("Paran\u{303}aque")
expect keys("paid ❌") == ["paid", "❌"]
expect keys("a\u{a0}b\r\nc") == ["a", "b", "c"]
expect split("a b.").map(token => token.is_spaced) == [false, true, false]

test "only whitespace is dropped" (text: Text) {
  kept = split(text).flat_map(token => token.text.char_list())
  expect kept == text.char_list().filter(char => not char.is_space())
}

// The claims leave out the key of a token that isn't ASCII.
test "a key leaves out only case, curls and the way that an accent is encoded" {
  same: List<List<Text>> = [
    ["pena", "PENA"],
    ["peña", "PEÑA", "pen\u{303}a", "PEN\u{303}A"],
    ["péna", "PE\u{301}NA"],
    ["peñas"],
    ["peñ"],
    ["eña"],
    ["'", "‘", "’"],
    ["\"", "“", "”"],
    ["-"],
    ["–"],
    ["✅"],
    ["❌"],
    ["\u{200b}"],
    ["\u{303}"],
  ]

  a = each(0..same.size)
  b = each(0..same.size)
  expect same[a].all(text => (keys(text) == keys(same[b][0])) == (a == b))
}

test "a key is its token's whole text, with no other change than those" (text: Text) {
  for token in split(text).filter(token => token.text is not "‘" | "’" | "“" | "”") {
    expect unicode.nfd(token.key) == unicode.nfd(unicode.fold_simple(token.text))
  }
}
