import ./coupon { Coupon, Discount, Kind }
import ./money { Price }
import ./span { Span }

fn held(name: Str, kind: Kind, discount: Discount, min_spend: Price = 0) -> Drop {
  coupon = Coupon { name, kind, discount, min_spend, valid_for: 10 }
  Drop { id: 0, span: Span { start: 0, end: 1 }, coupon }
}

fn receipt(stacking: Stacking, price: Total, wallet: [Drop]) -> List<Text> {
  optimal_receipt(:payment, stacking, price, wallet)
    .map(step => "{step.drop.coupon.name} {step.after}")
}

const ten_off = held("ten off", :shop, :amount(10))
const half = held("half", :platform, :percent(50, none))

expect receipt(Stacking {}, 100, []) == []

test "discounts come off in the stated order, whatever the wallet's" {
  expect receipt(Stacking {}, 100, [half, ten_off]) == ["ten off 90.00", "half 45.00"]
  platform_first = Stacking { sequence: [:platform, :shop, :brand, :fan] }
  expect receipt(platform_first, 100, [ten_off, half]) == ["half 50.00", "ten off 40.00"]
}

test "only the better of two coupons of one kind is used" {
  five_off = held("five off", :shop, :amount(5))
  expect receipt(Stacking {}, 100, [five_off, ten_off]) == ["ten off 90.00"]
}

test "kinds that clash aren't combined, even with another between them" {
  var stacking = Stacking {}
  stacking.set_combines(:platform, :brand, false)
  wallet = [held("one off", :brand, :amount(1)), ten_off, half]
  expect receipt(stacking, 100, wallet) == ["ten off 90.00", "half 45.00"]
  stacking.set_combines(:brand, :platform, true)
  expect receipt(stacking, 100, wallet) == ["one off 99.00", "ten off 89.00", "half 44.50"]
}

test "a coupon is left unused if it would spoil a better one's minimum spend" {
  big = held("big", :platform, :amount(30), min_spend: 95)
  expect receipt(Stacking {}, 104.99, [ten_off, big]) == ["big 74.99"]
  expect receipt(Stacking {}, 105, [ten_off, big]) == ["ten off 95.00", "big 65.00"]
}

test "a coupon that saves nothing stays off the receipt" {
  everything = held("everything", :fan, :amount(500))
  expect receipt(Stacking {}, 100, [ten_off, everything]) == ["everything 0.00"]
}
