import ./sample { espresso, friday_night, headphones, serum, sneakers }

fn paid(product: Product, joined: Minute, now: Minute) -> Total? {
  best_order(friday_night, product, joined, now)?.paid()
}

test "three coupons that were collected early stack on a later flash price" {
  best = best_order(friday_night, headphones, 0, 35) else panic("they're on sale")
  expect best.shelf_price == 99 and best.paid() == 71.40
  expect best.lines.map(line => "{line.step.drop.coupon.name} {line.claimed_at} {line.step.after}")
    == ["Audio deal 27 89.00", "Welcome 6 84.00", "Early bird 15 71.40"]
  expect best.join_by() == 6
}

test "each drop that she misses raises her price" {
  expect paid(headphones, 6, 35) == 71.40
  expect paid(headphones, 7, 35) == 75.65
  expect paid(headphones, 16, 35) == 89
  expect paid(headphones, 28, 35) == 99
}

test "there's nothing to buy before she joins, or before the product's segment" {
  expect paid(headphones, 36, 35) is none
  expect paid(headphones, 0, 19) is none
}

test "a coupon for one product is no use on another" { expect paid(serum, 20, 30) == 49 }

test "a flash price can cost more, by falling under a minimum spend" {
  expect paid(espresso, 0, 55) == 159 and paid(espresso, 0, 56) == 169
}

test "a coupon can be kept off flash prices" {
  var plan = friday_night
  if edit plan.clips[10].content is :coupon(audio_deal) { audio_deal.works_on_flash = false }
  expect best_order(plan, headphones, 20, 31)?.paid() == 119
  expect best_order(plan, headphones, 20, 32)?.paid() == 99
}

test "three reach a minimum spend that two don't, and four cost more each again" {
  product = Product { ..sneakers, limit: 4 }
  orders = [1, 2, 3, 4, 5].filter_map(wanted => best_order_of(wanted, friday_night, product, 0, 77))
  expect orders.map(it => "{it.quantity} for {it.paid()}, {it.price_each()} each") == [
    "1 for 62.10, 62.10 each", "2 for 124.20, 62.10 each", "3 for 150.30, 50.10 each",
    "4 for 212.40, 53.10 each", "4 for 212.40, 53.10 each",
  ]
  expect best_order(friday_night, product, 0, 77) == orders[2]

  // Of two orders with the same price each, she takes the smaller.
  expect best_order(friday_night, Product { ..sneakers, limit: 2 }, 0, 77) == orders[0]
}
