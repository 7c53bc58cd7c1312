// The cents in a text that's just digits, with up to two of them after a point.
fn plain_cents(text: Str) -> Int? {
  (whole, fraction) = text.trim().cut('.')
  decimals = fraction else ""
  if decimals.size > 2 { return none }
  number = try "{whole}{decimals}".parse_digits(10)
  number * [100, 10, 1][decimals.size]
}

test "an amount is accepted just if it's written plainly, and is read to the cent" {
  var texts: List<Text> = [""]
  for _ in 0..5 {
    texts = texts.flat_map(text => ["0", "7", ".", ",", "e", "-", "+", " "].map(it => text + it))
    for text in texts {
      cents: Int? = some(price("Cost", text).units) catch _ { none }
      expect (text, cents) == (text, plain_cents(text))
    }
  }
}

test "any price is read back as it's written" (amount: Price) {
  expect price("Cost", "{amount}") == amount
}
