import ../reading/notice { Pesos }
import ./writing { piece_source }

fn cut_up(text: Str, amount: Pesos? = none, fee: Pesos? = none, names: [Text] = []) -> List<Piece> {
  cut(Message.new(text, names), Notice { status: :paid, reference: "12-34-5678", amount, fee })
}

fn sources(pieces: [Piece]) -> Text { pieces.map(piece_source).join(" ") }

expect sources(cut_up("Ref12-34-5678 P1,500.00 (fee 5)", 1500, 5))
  == `Ref {reference} P {amount} \( fee {fee} \)`

expect sources(cut_up("Ana Cruz, Jan 15, 2027 3:15 PM, fee 15", fee: 15, names: [
  "Ana", "Ana Cruz",
])) == `{name} , {date} {time} , fee {fee}`

expect sources(cut_up("May 15 pesos na bayad", fee: 15)) == `May {fee} pesos na bayad`
expect sources(cut_up("5 May 7", 7, 5)) == `{fee} May {amount}`
expect sources(cut_up("5: 7 on May 5", 5, 7)) == `{amount} : {fee} on {date}`
expect sources(cut_up("Free at 3:00, code 00, A0B", fee: 0)) == `Free at {time} , code 00 , A0B`
expect sources(cut_up("Free at 0:30", fee: 0)) == `Free at {time}`
expect sources(cut_up("500 PHP 9 Jan", 500)) == `{amount} PHP {date}`
expect sources(cut_up("12-34-5678-9 112-34-5678")) == `{date} - 9 112 - 34 - 5678`

test "a number that's given twice could be something else, and one that's given once can't" {
  twice: List<Blank> = [:amount, :detail(:number), :detail(:code(2))]
  expect cut_up("50 50", 50).all(piece => piece.blanks == twice and piece.key == "50")
  expect cut_up("50", 50).all(piece => piece.blanks == [:amount] and piece.key is none)
}

test "a code is one piece, and a sum with its currency is two" {
  expect cut_up("7F3A AB12 P900").map(piece => piece.text) == ["7F3A", "AB12", "P", "900"]
}
