import ../reading/tokens

fn of_fifteen(text: Str) -> Currency {
  all = tokens.split(text)
  of_number(all, all.find_where(token => token.text == "15") else panic("each case has a 15"))
}

expect of_fifteen(each("P15", "₱ 15", "PHP 15 Php. 500", "15 pesos 500")) == :own
expect of_fifteen(each("15 PHP", "15php.", "15 PHP: fee", "15 PHP fee 500", "15 PHP.: 500")) == :own
expect of_fifteen(each("15 Php. 500", "15 PHP - 500")) == :unclear
expect of_fifteen(each("15", "15 P", "pesos 15", "15 PHP 500", "15 PHP: 500")) == :absent
