fn takes(name: Str, text: Str) -> Bool {
  message = tokens.split(text)
  ends_of(message, 0, tokens.split(name)).has(message.size)
}

expect takes("Jose Peña", each("JOSE PENA", "Jose Pen\u{303}a", "JO** P*Ñ*", "J*S* P*NA"))
expect takes("Nina Ñora", each("Niña Nora", "Ñ. Ñ***", "NINA N"))
expect takes("Jose Pen\u{303}a", "JO** PE**") and not takes("Jose Pen\u{303}a", "JO** PE***")
expect takes("Ang\u{303}el", "A****") and not takes("José", "JOSE")

expect takes("Juan Dela Cruz", each("CRUZ, JUAN DELA", "D. CRUZ,J", "J.D.CRUZ", "JUAN DE** C"))
expect not takes("Juan Dela Cruz", each("CRUZ, JUAN", "DELA, JUAN", "CRUZ DELA, JUAN", "C, J D"))
expect not takes("Juan Dela Cruz", each("JUAN DELA", "JUAN D***", "JUAN D..", "JUAN, D", "JUAN DE"))
expect not takes("Juan Dela Cruz", each("JU ** D", "JU* * D", "JU*** D", "JO** D", "JU**D"))
expect not takes("Mark Abad", "M***A")
expect not takes(each("", " "), "")

test "only a word of letters alone is masked or cut" {
  name = "Ma. Ana O'Neil-Peña Jr."
  expect takes(name, each("Ma.A** O’Neil-Pena Jr.", "O'Neil-Peña Jr., Ma. A.", "MA. A."))
  expect not takes(name, each("M*. Ana O'Neil-Peña Jr.", "M. Ana O'Neil-Peña Jr.", "Ma. Ana O"))
  expect not takes(name, each("Ma. Ana O'Neil-P*** Jr.", "Peña Jr., Ma. Ana O'Neil-"))
  expect not takes("Maria S. Reyes", each("MARIA S REYES", "MARIA S."))
  expect takes("Maria S Reyes", each("MARIA S. REYES", "MARIA S."))
}

test "an initial touches no digit, though its period may" {
  name = tokens.split("Jose Peña")
  expect ends_of(tokens.split("JOSE P500"), 0, name) == []
  expect ends_of(tokens.split("1J PEÑA"), 1, name) == []
  expect ends_of(tokens.split("JOSE P.500"), 0, name).has(3)
}

test "many words of one letter don't take exponential time" {
  expect takes("A ".repeat(200), "A ".repeat(200))
}
