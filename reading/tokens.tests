fn keys(text: Str) -> List<Text> { split(text).map(token => token.key) }

expect keys("") == []
expect keys("Paid PHP1,500.00.") == ["paid", "php", "1,500.00", "."]
expect keys("Ref#AB-12, 5.") == ["ref", "#", "ab", "-", "12", ",", "5", "."]
expect keys("wasn’t “paid”") == keys("wasn't \"paid\"")
expect keys("PARAÑAQUE") == keys("Paran\u{303}aque")
expect keys("paid ❌") == ["paid", "❌"]
expect keys("a\u{a0}b\r\nc") == ["a", "b", "c"]
expect split("a b.").map(token => token.is_spaced) == [false, true, false]

test "only whitespace is dropped" (text: Text) {
  kept = split(text).flat_map(token => token.text.char_list())
  expect kept == text.char_list().filter(char => not char.is_space())
}
