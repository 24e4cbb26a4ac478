import ./tokens

fn reference(text: Str, at: Size = 0) -> Text? {
  reference_at(tokens.split(text), at).map(found => found.text)
}

fn pesos(text: Str, at: Size = 0) -> Pesos? { pesos_at(tokens.split(text), at) }

expect reference("PH-mnl-12A3. Thanks") == "PH-mnl-12A3"
expect reference("007 8") == "007"
expect reference("AB12- paid") == "AB12"
expect reference("AB12 -3") == "AB12"
expect reference("Ref12345", 1) == "12345"
expect reference(each("", "unknown", "-12", "12.50", "AB1,500", "Ñ12")) is none
expect reference("A1B2", each(2, 3)) is none
expect reference("500A1", 1) is none

expect pesos(each("1500.5", "1,500.50", "1,500.5.")) == 1500.50
expect pesos("0") == 0
expect pesos("0.05") == 0.05
expect pesos("92,233,720,368,547,758.07") == Pesos.units(Int.max_value())
expect pesos(each("92,233,720,368,547,758.08", "99999999999999999999999")) is none
expect pesos(each("", "x", "1.500", "1.505", "1,50", "15,00,000", "1500,000", "1.5.0")) is none
expect pesos(each("00", "0917", "0,500", "1.500,00", "1.5,0")) is none
expect pesos(each("Sent -500", "Sent .50"), 2) is none
expect pesos(each("Sent - 500", "Php.500"), 2) == 500

test "a sum reads back exactly, with or without commas" (centavos: Size) {
  whole = centavos / 100
  cents = (centavos % 100).zero_pad(2)
  expect pesos("{whole}.{cents}") == Pesos.units(centavos)
  expect pesos("{whole.with_commas()}.{cents}") == Pesos.units(centavos)
}
