fn is_half(detail: Detail, text: Str) -> Bool {
  is_half_detail(Message.new(text, ["Ma. Peña", "Juan Dela Cruz", "Till 1.5"]), 0, detail)
}

expect is_half(:date, each("No", "Nov ", "Nov 9, 20", "9 Ja", "202", "1/9/", "01.09", "01.09."))

expect not is_half(
  :date,
  each("No ", "Not", "Nov 9, 202 ", "123/", "01.09 ", "01.09. 2", "1/9/2027"),
)

expect is_half(:time, each("3", "3 ", "3 P", "3:4", "3:45:", "12:00 N"))
expect not is_half(:time, each("3 P ", "3 pe", "345", "3:45 PM", "P"))

expect is_half(:code(4), each("7", "abc", "7F3"))
expect not is_half(:code(4), each("7F ", "7 F", "7F3A", "void", "7.", "Ñ"))

expect is_half(:name, each("M", "MA ", "Ma.", "Ma. Pen", "Ma. Peñ", "Juan D", "Till 1."))
expect not is_half(:name, each("M ", "Ma. Pena", "Ma. Peña", "Peña", "JU*", "Till 1. "))

expect is_half(:person, each("J", "J. ", "JU*", "J*A", "JU** DE*", "CRUZ", "D. CRUZ,", "Cruz, Jua"))
expect is_half(:person, each("Ma. Pen", "PEÑ", "PENA ", "Till 1."))

expect not is_half(
  :person,
  each("JU* ", "JO*", "JU***", "J *", "Juan C", "Cruz J", "Cruz, D", "M*"),
)
