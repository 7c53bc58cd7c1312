import ./runs { runs }
import ./sample { friday_night, headphones, serum }

fn outline(product: Product, joined: Minute) -> List<Text> {
  prices = best_all_night(friday_night, product, joined).map(best => best?.paid())
  runs(prices).map(run => "{run.span.start}: {run.value}")
}

test "the serum's price follows its flash, and each coupon as it comes and expires" {
  expect outline(serum, 0) == [
    "0: 49.00", "2: 44.00", "8: 34.00", "12: 28.90", "18: 37.40", "40: 44.00", "46: 49.00",
    "68: 44.10", "87: 49.00",
  ]
}

test "a latecomer's prices start when she joins" {
  expect outline(headphones, 30)
    == ["30: 129.00", "32: 99.00", "42: 129.00", "68: 116.10", "87: 129.00"]
}
