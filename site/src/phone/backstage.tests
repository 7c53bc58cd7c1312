// What's paid back and what the shop keeps, under the phone.
import test_tabs { BrowserTab, css, open_tab }
import ../helpers { coupon_drop, mug_show, open_show, save_form }
import ../rules/coupon { Discount }

with test_tabs

// What she pays, and then each line under the phone but the cost.
fn sums(tab: BrowserTab) -> List<Text> {
  (names, amounts) = (tab.texts(css(".backstage dt")), tab.texts(css(".backstage dd")))
  lines = List.filled_by(names.size, at => "{names[at]} {amounts[at]}")
  tab.texts(css(".receipt .total")) + lines.filter(line => not line.starts_with("Costs you"))
}

test "a tick changes what the shop keeps, and nothing on her screen" {
  tab = open_show(mug_show([(0, 3, coupon_drop("Ten", :amount(10), kind: :platform))]))
  tab.type("Playhead", "5")
  hers = tab.texts(css(".phone"))
  expect sums(tab) == ["She pays $10.00", "You lose $2.00"]
  save_form(tab, :clip("Ten coupon, 20:00–20:03"), [:click("Paid back to me")])
  expect sums(tab) == ["She pays $10.00", "Paid back to you $10.00", "You keep $8.00"]
  expect tab.texts(css(".phone")) == hers
}

test "what's paid back is what the coupon took off, and not its face value" {
  (discount, paid, back) = each(
    (Discount.amount(25), "$0.00", "$20.00"),
    (Discount.percent(50, some(4)), "$16.00", "$4.00"),
  )
  tab = open_show(mug_show([
    (0, 3, coupon_drop("Deal", discount, kind: :brand, is_paid_back: true)),
  ]))
  tab.type("Playhead", "5")
  expect sums(tab) == ["She pays {paid}", "Paid back to you {back}", "You keep $8.00"]
}

test "nothing is paid back for a coupon that she missed" {
  tab = open_tab("/")
  save_form(tab, :clip("Early bird coupon, 20:12–20:16"), [:click("Paid back to me")])
  expect sums(tab) == ["She pays $71.40", "Paid back to you $12.60", "You keep $0.00"]
  tab.type("Viewer joins", "16")
  expect sums(tab) == ["She pays $89.00", "You keep $5.00"]
}

test "the line for what's paid back doesn't push what the shop keeps out of the window" {
  tab = open_tab("/")
  tab.resize(1440, 900)
  was = tab.bounding_box(css(".backstage > :last-child"))
  save_form(tab, :clip("Early bird coupon, 20:12–20:16"), [:click("Paid back to me")])
  expect tab.bounding_box(css(".backstage > :last-child")) == was and was.y + was.height <= 900.0
}
