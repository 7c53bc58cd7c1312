import ./sample { espresso, friday_night, headphones, serum }

test "a product is on sale from its segment until the show ends" {
  expect not friday_night.is_on_sale(headphones, 19)
  expect friday_night.is_on_sale(headphones, 20) and friday_night.is_on_sale(headphones, 89)
  expect not friday_night.is_on_sale(headphones, 90)
}

test "a product that doesn't stay listed goes with its segment" {
  var plan = friday_night
  plan.clips[0].content = :segment(Segment { product: serum.id, stays_listed: false })
  expect plan.is_on_sale(serum, 19) and not plan.is_on_sale(serum, 20)
}

test "a flash price holds for its own minutes and its own product" {
  expect [31, 32, 41, 42].map(at => friday_night.shelf_price(headphones, at)) == [129, 99, 99, 129]
  expect friday_night.shelf_price(serum, 35) == 49
}

test "an order's cost includes every gift that comes with it" {
  var plan = friday_night
  beans = Gift { product: espresso.id, name: "Beans", cost: 2.25 }
  plan.clips.push(Clip { id: 21, span: Span { start: 74, end: 80 }, content: :gift(beans) })
  expect [59, 60, 74, 75].map(at => plan.cost(espresso, 1, at)) == [128, 146, 148.25, 130.25]
  expect plan.cost(espresso, 3, 74) == 404.25
  expect plan.cost(serum, 1, 74) == 24
}
