// The night's lowest and the host's claims, with orders of several.
import test_tabs { BrowserTab, css, open_tab, wait }
import ../helpers {
  copy_findings, coupon_drop, findings, mug, mug_claim, mug_show, open_show, save_form,
}
import ../rules/show { Flash }
import ../wording

with test_tabs

fn expect_lowest(tab: BrowserTab, text: Str) {
  tab.click("Products")
  expect tab.texts(css("tbody b .amount")) == [text]
  expect tab.texts(css(".chart small")) == ["as low as {text}"]
}

test "a product's lowest is the price each, and says so if it's for several" {
  (limit, coupon, lowest) = each(
    (1, coupon_drop("Twenty", :amount(20), min_spend: 40), "$20.00"),
    (2, coupon_drop("Twenty", :amount(20), min_spend: 40), "$10.00 each"),
    (5, coupon_drop("Twenty", :amount(20), min_spend: 40), "$10.00 each"),
    (2, coupon_drop("Eight", :amount(8), min_spend: 40), "$16.00 each"),
    (3, coupon_drop("Bulk", :amount(24.01), min_spend: 60), "$12.00 each"),
  )
  expect_lowest(open_show(mug_show([(0, 3, coupon)], limit: limit)), lowest)
}

test "ten that save a fraction of a cent each don't beat one" {
  var plan = mug_show([(0, 3, coupon_drop("Fifteen", :percent(15, none)))], limit: 10)
  plan.products[0].list_price = 19.99
  expect_lowest(open_show(plan), "$17.00")
}

test "an order of three makes one claim false and another true, until the limit is 2" {
  tab = open_show(
    mug_show(
      [
        (2, 6, :flash(Flash { product: mug.id, price: 15 })),
        (10, 12, coupon_drop("Twenty", :amount(20), min_spend: 60)),
        (2, 6, mug_claim),
        (10, 15, mug_claim),
      ],
      limit: 3,
    )
  )
  expect findings(tab, "false_claim") == [
    "20:02–20:06",
    "The host calls $15.00 tonight's lowest, but a viewer can pay $13.34 each at 20:10.",
  ]
  expect findings(tab, "true_claim") == [
    "20:10–20:15",
    "Nobody pays less than $13.34 each tonight. A viewer who only joins at 20:12 pays $20.00.",
  ]

  save_form(tab, :product("Mug"), [:enter("Limit per order", "2")])
  expect findings(tab, "true_claim") == ["20:02–20:06", "Nobody pays less than $15.00 tonight."]
  expect findings(tab, "false_claim") == [
    "20:10–20:15",
    "The host calls $20.00 tonight's lowest, but a viewer can pay $15.00 at 20:02.",
  ]
}

test "a claim holds whatever number gets the lowest, and its words follow its own order" {
  tab = open_show(
    mug_show(
      [
        (2, 4, :flash(Flash { product: mug.id, price: 15 })),
        (10, 12, coupon_drop("Ten", :amount(10), min_spend: 40)),
        (12, 20, coupon_drop("Four", :amount(4), min_spend: 40)),
        (2, 4, mug_claim),
        (10, 15, mug_claim),
      ],
      limit: 2,
    )
  )
  expect findings(tab, "true_claim") == [
    "20:02–20:04",
    "Nobody pays less than $15.00 tonight.",
    "20:10–20:15",
    "Nobody pays less than $15.00 each tonight. A viewer who only joins at 20:12 pays $18.00 each.",
  ]
  expect_lowest(tab, "$15.00")
}

test "three pairs of the sample's Sneakers reach Big spender, in both tabs and until it's undone" {
  (tab, second) = (open_tab("/"), open_tab("/"))
  save_form(tab, :product("Sneakers"), [:enter("Limit per order", "3")])
  expect tab.texts(css("tbody tr:last-child .amount"))[2..] == ["$50.10 each", "$12.30 at 21:16"]
  expect tab.texts(css(".tally span")) == ["3 prices below cost", "2 false claims"]

  text = "Nobody pays less than $50.10 each tonight. A viewer who only joins at 21:17 pays $69.00."
  steps = "Join by 20:51 > Claim Big spender at 20:51 > Claim Thank you at 21:12 > "
    + "Buy 3 at 21:17 for $150.30"
  wait(1s)
  for either in [tab, second] {
    expect findings(either, "true_claim")[4..] == ["21:17–21:25", text]
    expect either.texts(css(".topic-true_claim .finding:last-child .route li")).join(" > ") == steps
  }

  copied = copy_findings(tab)
  expect copied[1] == wording.orders_note
  expect copied[copied.size - 2..] == ["- Sneakers, 21:17–21:25. {text}", "  {steps}"]
  tab.click("Undo")
  expect tab.texts(css(".chart small"))[3] == "as low as $62.10"
}
