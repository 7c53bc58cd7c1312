// Money is a whole number of cents, so no sum is ever rounded by accident.
import json { Json }

pub type Money = Decimal(2)
pub type Price = Money where 0 <= it <= 1_000_000

// What a whole order comes to, which can be ten items at the highest price.
pub type Total = Money where 0 <= it <= 10_000_000

// An order's amount for each of its items, rounded up to the cent.
pub fn per_item(amount: Money, items: Int) -> Money {
  require items >= 1
  claim (result.units - 1) * items < amount.units <= result.units * items

  Money.units(amount.units.ceil_div(items))
}

expect per_item(40, 3) == 13.34 and per_item(36, 3) == 12 and per_item(0.01, 10) == 0.01

// Each of these has a hundred of its smallest coin to the unit.
pub table Currency | symbol: Str | label: Str {
  dollar           | "$"         | "Dollar"
  euro             | "€"         | "Euro"
  pound            | "£"         | "Pound"
  yuan             | "¥"         | "Yuan"
  rupee            | "₹"         | "Rupee"
}

Currency is Json

// Writes an amount in full, as in "$1,299.50" or "−$0.05".
pub fn Currency.format(self, amount: Money) -> Text {
  sign = if amount < 0 { "−" } else { "" }
  cents = amount.units.abs()
  "{sign}{@symbol}{(cents / 100).with_commas()}.{(cents % 100).zero_pad(2)}"
}

// Leaves off ".00", for a label that has little room.
pub fn Currency.format_short(self, amount: Money) -> Text {
  text = @format(amount)
  text.strip_suffix(".00") else text
}

expect Currency.dollar.format(1299.5) == "$1,299.50"
expect Currency.euro.format(-0.05) == "−€0.05"
expect Currency.pound.format_short(100) == "£100"
expect Currency.yuan.format_short(10.10) == "¥10.10"
