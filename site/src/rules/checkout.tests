import ./sample { espresso, friday_night, headphones, serum }

fn paid(product: Product, joined: Minute, now: Minute) -> Price? {
  best_purchase(friday_night, product, joined, now)?.paid()
}

test "three coupons that were collected early stack on a later flash price" {
  best = best_purchase(friday_night, headphones, 0, 35) else panic("they're on sale")
  expect best.shelf_price == 99 and best.paid() == 71.40
  expect best.lines.map(line => "{line.step.drop.coupon.name} {line.claimed_at} {line.step.after}")
    == ["Audio deal 27 89.00", "Welcome 6 84.00", "Early bird 15 71.40"]
  expect best.join_by() == 6
}

test "each drop that she misses raises her price" {
  expect paid(headphones, 6, 35) == 71.40
  expect paid(headphones, 7, 35) == 75.65
  expect paid(headphones, 16, 35) == 89
  expect paid(headphones, 28, 35) == 99
}

test "there's nothing to buy before she joins, or before the product's segment" {
  expect paid(headphones, 36, 35) is none
  expect paid(headphones, 0, 19) is none
}

test "a coupon for one product is no use on another" { expect paid(serum, 20, 30) == 49 }

test "a flash price can cost more, by falling under a minimum spend" {
  expect paid(espresso, 0, 55) == 159 and paid(espresso, 0, 56) == 169
}

test "a coupon can be kept off flash prices" {
  var plan = friday_night
  if edit plan.clips[10].content is :coupon(audio_deal) { audio_deal.works_on_flash = false }
  expect best_purchase(plan, headphones, 20, 31)?.paid() == 119
  expect best_purchase(plan, headphones, 20, 32)?.paid() == 99
}
