// Losses and worst margins, with coupons that are paid back.
import test_tabs { BrowserTab, css, open_tab }
import ../helpers { copy_findings, coupon_drop, findings, mug, mug_show, open_show, save_form }
import ../rules/show { Flash, Gift }

with test_tabs

const nine = coupon_drop("Nine", :amount(9))
const extra = coupon_drop("Extra", :percent(15, none), kind: :platform, is_paid_back: true)

fn lowest_and_worst(tab: BrowserTab, row: Int = 1) -> List<Text> {
  tab.click("Products")
  tab.texts(css("tbody tr:nth-child({row}) .amount"))[2..]
}

test "a tick ends a loss and its shading, and leaves the lowest price" {
  tab = open_show(mug_show([(0, 3, coupon_drop("Ten", :amount(10), kind: :platform))]))
  expect findings(tab, "loss")
    == ["20:00–20:20", "It sells for $10.00 and costs $12.00, so you lose $2.00 an order."]
  expect tab.count(css(".chart :is(.alarm, .loss)")) == 2
  lines = tab.bounding_boxes(css(".chart :is(.price, .cost)"))

  save_form(tab, :clip("Ten coupon, 20:00–20:03"), [:click("Paid back to me")])
  expect tab.is_visible("Ten · $10 off · paid back")
  expect findings(tab, "loss") == [] and tab.count(css(".chart :is(.alarm, .loss)")) == 0
  expect tab.bounding_boxes(css(".chart :is(.price, .cost)")) == lines
  expect lowest_and_worst(tab) == ["$10.00", "$8.00 at 20:00"]
}

test "of orders that lose as much, the loss is the one with the lowest total" {
  tab = open_show(mug_show([(0, 3, nine), (0, 3, extra)]))
  expect findings(tab, "loss") == [
    "20:00–20:20",
    "It sells for $9.35 plus $1.65 paid back and costs $12.00, so you lose $1.00 an order.",
  ]
  expect tab.texts(css(".route li"))
    == ["Join by 20:00", "Claim Nine at 20:00", "Claim Extra at 20:00", "Buy at 20:00 for $9.35"]
}

test "what two ticked coupons took off is added up" {
  fans = coupon_drop("Fans", :percent(10, none), kind: :fan, is_paid_back: true)
  tab = open_show(mug_show([(0, 3, nine), (0, 3, extra), (0, 3, fans)]))
  expect findings(tab, "loss") == [
    "20:00–20:20",
    "It sells for $8.42 plus $2.58 paid back and costs $12.00, so you lose $1.00 an order.",
  ]
}

test "a loss on several with a gift says what's paid back, on the phone and in the copy" {
  plan = mug_show(
    [
      (5, 10, :flash(Flash { product: mug.id, price: 11 })),
      (5, 10, :gift(Gift { product: mug.id, name: "Tea", cost: 1 })),
      (0, 3, coupon_drop("Two", :amount(2), is_paid_back: true)),
    ],
    limit: 3,
  )
  tab = open_show(plan)
  text = "3 sell for $31.00 plus $2.00 paid back and cost $37.00 with gifts, "
    + "so you lose $4.00 an order."
  expect findings(tab, "loss") == ["20:05–20:10", text]
  tab.click("Show on phone: Mug, 20:05–20:10")
  expect tab.texts(css(".item span, .total b")) == ["Mug × 3", "$31.00"]
  expect tab.texts(css(".backstage :is(dt, dd)"))
    == ["Paid back to you", "$2.00", "Costs you, with gifts", "$37.00", "You lose", "$4.00"]
  expect copy_findings(tab).has("- Mug, 20:05–20:10. {text}")
}

test "a loss is a new finding when only what's paid back changes" {
  plan = mug_show([
    (0, 20, :flash(Flash { product: mug.id, price: 11 })),
    (0, 1, coupon_drop("First", :amount(2), valid_for: 10)),
    (10, 13, coupon_drop("Second", :amount(2), is_paid_back: true)),
  ])
  expect findings(open_show(plan), "loss") == [
    "20:00–20:10",
    "It sells for $9.00 and costs $12.00, so you lose $3.00 an order.",
    "20:10–20:20",
    "It sells for $9.00 plus $2.00 paid back and costs $12.00, so you lose $1.00 an order.",
  ]
}

test "with Early bird ticked, the sample's one loss is the Espresso Maker's" {
  tab = open_tab("/")
  espresso = findings(tab, "loss")[4..]
  save_form(tab, :clip("Early bird coupon, 20:12–20:16"), [:click("Paid back to me")])
  expect tab.texts(css(".tally span")) == ["1 price below cost", "2 false claims"]
  expect findings(tab, "loss") == espresso
  expect tab.texts(css(".topic-loss h3")) == ["☕ Espresso Maker 21:08–21:15"]
  expect lowest_and_worst(tab, row: 1) == ["$28.90", "$6.50 at 20:08"]
  expect lowest_and_worst(tab, row: 2) == ["$71.40", "$0.00 at 20:36"]
  tab.click("Undo")
  expect tab.texts(css(".tally span")) == ["3 prices below cost", "2 false claims"]
}

test "a better coupon that's paid back doesn't hide the loss from one that isn't" {
  better = coupon_drop("Better", :amount(each(9, 10)), is_paid_back: true)
  tab = open_show(mug_show([(0, 3, better), (5, 8, nine)]))
  expect findings(tab, "loss")
    == ["20:05–20:20", "It sells for $11.00 and costs $12.00, so you lose $1.00 an order."]
  expect tab.texts(css(".route li"))
    == ["Join by 20:05", "Claim Nine at 20:05", "Buy at 20:05 for $11.00"]
  expect lowest_and_worst(tab)[1] == "−$1.00 at 20:05"
}

test "skipping a ticked coupon can leave more for the shop's own percentage to take" {
  ten = coupon_drop("Ten", :amount(10), kind: :brand, is_paid_back: true)
  half = coupon_drop("Half", :percent(50, none))
  tab = open_show(mug_show([(0, 3, ten), (0, 3, half)]))

  // With both, she pays 5.00 and 10.00 is paid back.
  expect findings(tab, "loss")
    == ["20:00–20:20", "It sells for $10.00 and costs $12.00, so you lose $2.00 an order."]
  expect lowest_and_worst(tab) == ["$5.00", "−$2.00 at 20:00"]
}

test "the all-clear says that it counts what's paid back, if a coupon is ticked" {
  tab = open_show(mug_show([(0, 3, extra)]))
  text = "No viewer can pay less than an order costs you."
  ticked = "{text} What's paid back to you counts as paid."
  expect tab.texts(css(".topic-loss .all-clear")) == [ticked] and copy_findings(tab).has(ticked)
  save_form(tab, :clip("Extra coupon, 20:00–20:03"), [:click("Paid back to me")])
  expect tab.texts(css(".topic-loss .all-clear")) == [text] and copy_findings(tab).has(text)
}

test "the findings, the Products tab and the phone agree on what the shop loses" {
  tab = open_tab("/")
  save_form(tab, :product("Espresso Maker"), [
    :enter("Limit per order", "2"), :enter("Cost to you", "150"),
  ])
  save_form(tab, :clip("Thank you"), [:click("Paid back to me")])
  expect lowest_and_worst(tab, row: 3)[1] == "−$20.00 at 21:00"
  expect findings(tab, "loss")[4..] == [
    "20:56–21:00",
    "2 sell for $298.00 and cost $300.00, so you lose $2.00 an order.",
    "21:00–21:06",
    "2 sell for $298.00 and cost $318.00 with gifts, so you lose $20.00 an order.",
    "21:06–21:08",
    "It sells for $159.00 and costs $168.00 with gifts, so you lose $9.00 an order.",
    "21:08–21:15",
    "It sells for $143.10 plus $15.90 paid back and costs $168.00 with gifts, so you lose $9.00 an order.",
  ]

  sums = css(".total b, .backstage :is(dt, dd)")
  tab.click("Show on phone: Espresso Maker, 21:00–21:06")
  expect tab.texts(sums) == ["$298.00", "Costs you, with gifts", "$318.00", "You lose", "$20.00"]
  tab.click("Show on phone: Espresso Maker, 21:08–21:15")
  expect tab.texts(sums) == [
    "$143.10",
    "Paid back to you",
    "$15.90",
    "Costs you, with gifts",
    "$168.00",
    "You lose",
    "$9.00",
  ]
}
