fn ends(detail: Detail, text: Str, names: [Text] = []) -> List<Size> {
  Message.new(text, names).ends_of(detail, 0)
}

fn takes_all(detail: Detail, text: Str) -> Bool { ends(detail, text).has(tokens.split(text).size) }

expect takes_all(:date, each("1/9/27", "01/09/2027", "2027-01-09", "09.01.2027", "9-Jan-27"))

expect takes_all(
  :date,
  each("Jan. 9, 2027", "JAN 9,2027", "9 January 2027", "Enero 9", "09Jan2027"),
)

test "a date with its year is whole, in either order and with or without its marks" {
  month = each("Jan", "Sept", "Enero") + each("", ".")
  start = each("{month} 9", "9 {month}")
  expect takes_all(:date, start + each(" ", ", ", ",") + "2027")
}

expect not takes_all(:date, each("Jan", "1/9", "Not 9", "Jan 123", "1/9/20277", "9 Jan not"))
expect ends(:date, "Jan 9, 2027 not") == [2, 4]

expect takes_all(:time, each("15:45", "3:45:10 pm", "3PM", "12:00 NN"))
expect not takes_all(:time, each("3", "3:45 no", "345:10"))

expect takes_all(:number, each("09171234567", "1,500.255"))
expect ends(:number, each("", "one", "-1")) == []

expect takes_all(:code(4), each("7F3A", "ab12", "1234"))
expect ends(:code(4), each("7F3Anot", "7F3", "void", "1.25", "AB-1")) == []
expect Message.new("A7F3A", []).ends_of(:code(4), 1) == []

expect ends(:name, "MA. PEÑA jr", ["Ma. Peña", "Ma", "Ma. Peña Sr", "Peña"]) == [3, 1]
expect ends(:name, "Anabel", ["Ana", "", " "]) == []

fn is_half(detail: Detail, text: Str) -> Bool {
  Message.new(text, ["Ma. Peña", "Juan Dela Cruz", "Till 1.5"]).may_stop_in(detail, 0)
}

expect is_half(:date, each("No", "Nov ", "Nov 9, 20", "9 Ja", "202", "1/9/", "01.09", "01.09."))

expect not is_half(
  :date,
  each("No ", "Not", "Nov 9, 202 ", "123/", "01.09 ", "01.09. 2", "1/9/2027"),
)

expect is_half(:time, each("3", "3 ", "3 P", "3:4", "3:45:", "12:00 N"))
expect not is_half(:time, each("3 P ", "3 pe", "345", "3:45 PM", "P"))

expect is_half(:code(4), each("7", "abc", "7F3"))
expect not is_half(:code(4), each("7F ", "7 F", "7F3A", "void", "7.", "Ñ"))

expect is_half(:name, each("M", "MA ", "Ma.", "Ma. Pen", "Ma. Peñ", "Juan D", "Till 1."))
expect not is_half(:name, each("M ", "Ma. Pena", "Ma. Peña", "Peña", "JU*", "Till 1. "))

expect is_half(:person, each("J", "J. ", "JU*", "J*A", "JU** DE*", "CRUZ", "D. CRUZ,", "Cruz, Jua"))
expect is_half(:person, each("Ma. Pen", "PEÑ", "PENA ", "Till 1."))

expect not is_half(
  :person,
  each("JU* ", "JO*", "JU***", "J *", "Juan C", "Cruz J", "Cruz, D", "M*"),
)
