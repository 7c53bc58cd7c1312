import test_tabs { css, open_tab }
import ../helpers { coupon_drop, mug_show, open_show }
import ../rules/money { Money }

with test_tabs

test "the wallet says which coupons she holds, missed or let expire" {
  tab = open_tab("/")
  tab.type("Viewer joins", "7")
  tab.type("Playhead", "40")
  expect tab.texts(css(".wallet li")) == [
    "Audio deal 2 min left $10 off · Used",
    "Welcome Gone before she joined $5 off, min. spend $30",
    "Early bird Expired 20:40 15% off, up to $20",
  ]
}

test "the wallet says why a coupon that she holds isn't used" {
  tab = open_tab("/")
  tab.type("Playhead", "60")
  expect tab.texts(css(".wallet .held"))
    == ["Big spender 31 min left $40 off, min. spend $180 · Price too low"]
  tab.click("Shop for Dew Serum")
  tab.type("Playhead", "25")
  expect tab.texts(css(".wallet .held"))[2]
    == "Audio deal On screen now $10 off · For another product"
}

test "the wallet says when an earlier discount takes the price under a minimum spend" {
  (cents, outcome) = each((200, "Used"), (201, "Price too low after earlier discounts"))
  bonus = coupon_drop("Bonus", :amount(1), min_spend: 18, valid_for: 9)
  tab = open_show(mug_show([
    (0, 20, coupon_drop("Brand", :amount(Money.units(cents)), kind: :brand)),
    (0, 20, bonus),
  ]))
  expect tab.texts(css(".wallet li"))[1] == "Bonus On screen now $1 off, min. spend $18 · {outcome}"
}

test "the wallet is empty before the first drop" {
  tab = open_tab("/")
  tab.type("Playhead", "1")
  expect tab.is_visible("None has been dropped yet.") and tab.count(css(".wallet li")) == 0
}
