expect Discount.amount(5).apply(19.99) == 14.99
expect Discount.amount(25).apply(19.99) == 0

// Fifteen percent of 19.99 is 2.9985.
expect Discount.percent(15, none).apply(19.99) == 17.00
expect Discount.percent(15, some(2.50)).apply(19.99) == 17.49
expect Discount.percent(100, none).apply(1_000_000) == 0

const drop = Drop {
  id: 1,
  span: Span { start: 10, end: 15 },
  coupon: Coupon { name: "Hello", kind: :shop, discount: :amount(5), valid_for: 20 },
}

test "a coupon that's claimed in its drop's last minute lasts for its whole lifetime" {
  expect drop.standing(0, 9) == :upcoming
  expect drop.standing(0, 10) == :held and drop.best_claim(10) == 10
  expect drop.standing(0, 33) == :held and drop.best_claim(33) == 14
  expect drop.standing(0, 34) == :expired
}

test "a viewer who joins as the drop closes has missed it" {
  expect drop.standing(14, 20) == :held
  expect drop.standing(15, 20) == :missed
}

test "nobody holds a coupon before she has joined" { expect drop.standing(13, 12) == :upcoming }
