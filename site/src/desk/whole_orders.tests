// Losses and worst margins, with orders of several.
import test_tabs { BrowserTab, css, open_tab }
import ../helpers { copy_findings, coupon_drop, findings, mug, mug_show, open_show, save_form }
import ../rules/money { Money }
import ../rules/show { Flash, Gift }

with test_tabs

fn worst_margin(tab: BrowserTab) -> Text {
  tab.click("Products")
  tab.texts(css("tbody .amount"))[3]
}

test "two mugs reach a minimum spend and lose money, which one or five don't" {
  tab = open_show(mug_show([(0, 3, coupon_drop("Twenty", :amount(20), min_spend: 40))]))
  expect findings(tab, "loss") == []
  save_form(tab, :product("Mug"), [:enter("Limit per order", each("2", "5"))])
  text = "2 sell for $20.00 and cost $24.00, so you lose $4.00 an order."
  expect findings(tab, "loss") == ["20:00–20:20", text]
  expect tab.texts(css(".route li"))
    == ["Join by 20:00", "Claim Twenty at 20:00", "Buy 2 at 20:00 for $20.00"]
  expect copy_findings(tab)[4..6] == [
    "- Mug, 20:00–20:20. {text}",
    "  Join by 20:00 > Claim Twenty at 20:00 > Buy 2 at 20:00 for $20.00",
  ]
}

test "the order that loses most needn't be the cheapest, and the phone shows either" {
  tab = open_show(
    mug_show(
      [
        (5, 10, :flash(Flash { product: mug.id, price: 11 })),
        (0, 3, coupon_drop("Two", :amount(2))),
      ],
      limit: 3,
    )
  )
  expect findings(tab, "loss")
    == ["20:05–20:10", "3 sell for $31.00 and cost $36.00, so you lose $5.00 an order."]
  tab.click("Show on phone: Mug, 20:05–20:10")
  expect tab.texts(css(".item span, .total b")) == ["Mug × 3", "$31.00"]
  expect tab.value("How many") == "3"

  expect worst_margin(tab) == "−$5.00 at 20:05" and tab.texts(css("tbody .amount"))[2] == "$9.00"
  tab.click("Show on phone: Mug at its lowest")
  expect tab.texts(css(".item span, .total b")) == ["Mug", "$9.00"]
  expect tab.value("How many") == "1"
}

test "of two orders that lose as much, the loss is the one with fewer items" {
  (cents, text) = each(
    (800, "It sells for $20.00 and costs $21.00 with gifts, so you lose $1.00 an order."),
    (801, "2 sell for $31.99 and cost $33.00 with gifts, so you lose $1.01 an order."),
  )
  tab = open_show(
    mug_show(
      [
        (10, 20, :gift(Gift { product: mug.id, name: "Tea", cost: 9 })),
        (0, 3, coupon_drop("Eight", :amount(Money.units(cents)), min_spend: 40)),
      ],
      limit: 2,
    )
  )
  expect findings(tab, "loss") == ["20:10–20:20", text]
  tab.click("Show on phone: Mug, 20:10–20:20")
  expect tab.texts(css(".total b")) == [if cents == 800 { "$20.00" } else { "$31.99" }]
}

test "a cent is lost on an order whose rounded price each equals the cost" {
  tab = open_show(mug_show([(0, 3, coupon_drop("Bulk", :amount(24.01), min_spend: 60))], limit: 3))
  expect findings(tab, "loss")
    == ["20:00–20:20", "3 sell for $35.99 and cost $36.00, so you lose $0.01 an order."]
  save_form(tab, :clip("Bulk coupon, 20:00–20:03"), [:enter("Amount off", "24")])
  expect findings(tab, "loss") == [] and worst_margin(tab) == "$0.00 at 20:00"
}

test "a loss is a new finding when only its number changes" {
  plan = mug_show(
    [
      (0, 10, :gift(Gift { product: mug.id, name: "Tea", cost: 12 })),
      (10, 20, coupon_drop("Twenty", :amount(20), min_spend: 40)),
    ],
    limit: 2,
  )
  expect findings(open_show(plan), "loss") == [
    "20:00–20:10",
    "It sells for $20.00 and costs $24.00 with gifts, so you lose $4.00 an order.",
    "20:10–20:20",
    "2 sell for $20.00 and cost $24.00, so you lose $4.00 an order.",
  ]
}

test "an order can come to more than the highest price" {
  var plan = mug_show([(0, 3, coupon_drop("Ten", :percent(10, none)))], limit: 10)
  (plan.products[0].list_price, plan.products[0].cost) = (1_000_000, 1_000_000)
  expect findings(open_show(plan), "loss")[1]
    == "10 sell for $9,000,000.00 and cost $10,000,000.00, so you lose $1,000,000.00 an order."
}

test "showing a product whose limit is 1 leaves the phone at Cheapest" {
  tab = open_tab("/")
  tab.click("Show on phone: Sneakers, 21:17–21:25")
  save_form(tab, :product("Sneakers"), [:enter("Limit per order", "3")])
  tab.click("Join at the start")
  expect tab.texts(css(".item span, .total b")) == ["Sneakers × 3", "$150.30"]
}
