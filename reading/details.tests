fn ends(detail: Detail, text: Str, names: [Text] = []) -> List<Size> {
  Message.new(text, names).ends_of(detail, 0)
}

fn takes_all(detail: Detail, text: Str) -> Bool { ends(detail, text).has(tokens.split(text).size) }

expect takes_all(:date, each("1/9/27", "01/09/2027", "2027-01-09", "09.01.2027", "9-Jan-27"))

expect takes_all(
  :date,
  each("Jan. 9, 2027", "JAN 9,2027", "9 January 2027", "Enero 9", "09Jan2027"),
)

test "a date with its year is whole, in either order and with or without its marks" {
  month = each("Jan", "Sept", "Enero") + each("", ".")
  start = each("{month} 9", "9 {month}")
  expect takes_all(:date, start + each(" ", ", ", ",") + "2027")
}

expect not takes_all(:date, each("Jan", "1/9", "Not 9", "Jan 123", "1/9/20277", "9 Jan not"))
expect ends(:date, "Jan 9, 2027 not") == [2, 4]

expect takes_all(:time, each("15:45", "3:45:10 pm", "3PM", "12:00 NN"))
expect not takes_all(:time, each("3", "3:45 no", "345:10"))

expect takes_all(:number, each("09171234567", "1,500.255"))
expect ends(:number, each("", "one", "-1")) == []

expect takes_all(:code(4), each("7F3A", "ab12", "1234"))
expect ends(:code(4), each("7F3Anot", "7F3", "void", "1.25", "AB-1")) == []
expect Message.new("A7F3A", []).ends_of(:code(4), 1) == []

expect ends(:name, "MA. PEÑA jr", ["Ma. Peña", "Ma", "Ma. Peña Sr", "Peña"]) == [3, 1]
expect ends(:name, "Anabel", ["Ana", "", " "]) == []
