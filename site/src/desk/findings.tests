import test_tabs { css, open_tab }
import ../helpers {
  copy_findings, coupon_drop, findings, mug_claim, mug_show, nudge, open_show, save_form,
}
import ../wording { orders_note }

with test_tabs

test "each price below cost is listed with its loss" {
  tab = open_tab("/")
  expect tab.texts(css(".tally span")) == ["3 prices below cost", "2 false claims"]
  expect tab.texts(css(".topic-loss h3"))
    == ["🎧 Headphones 20:32–20:36", "🎧 Headphones 20:36–20:40", "☕ Espresso Maker 21:08–21:15"]
  expect tab.texts(css(".topic-loss .finding p")) == [
    "It sells for $71.40 and costs $78.00, so you lose $6.60 an order.",
    "It sells for $71.40 and costs $84.00 with gifts, so you lose $12.60 an order.",
    "It sells for $143.10 and costs $146.00 with gifts, so you lose $2.90 an order.",
  ]
  expect tab.texts(css(".topic-loss .finding:first-child .route li")) == [
    "Join by 20:06", "Claim Welcome at 20:06", "Claim Early bird at 20:15",
    "Claim Audio deal at 20:27", "Buy at 20:32 for $71.40",
  ]
}

test "each false claim is listed with the order that beats it" {
  tab = open_tab("/")
  expect tab.texts(css(".topic-false_claim h3"))
    == ["🧴 Dew Serum 20:09–20:12", "☕ Espresso Maker 20:57–21:05"]
  expect tab.texts(css(".topic-false_claim .finding p")) == [
    "The host calls $34.00 tonight's lowest, but a viewer can pay $28.90 at 20:12.",
    "The host calls $169.00 tonight's lowest, but a viewer can pay $143.10 at 21:08.",
  ]
  expect tab.texts(css(".topic-false_claim .finding:last-child .route li")) == [
    "Join by 20:51",
    "Claim Big spender at 20:51",
    "Claim Thank you at 21:08",
    "Buy at 21:08 for $143.10",
  ]
}

test "a claim that holds says what a newcomer would pay" {
  tab = open_tab("/")
  expect tab.texts(css(".topic-true_claim .finding p")) == [
    "Nobody pays less than $28.90 tonight. A viewer who only joins at 20:16 pays $39.00.",
    "Nobody pays less than $71.40 tonight. A viewer who only joins at 20:32 pays $99.00.",
    "Nobody pays less than $62.10 tonight. A viewer who only joins at 21:17 pays $69.00.",
  ]
}

test "a claim that outlasts its coupon's drop warns of it, on the page and in the copy" {
  tab = open_show(mug_show([(0, 3, coupon_drop("Shop", :amount(5))), (2, 15, mug_claim)]))
  text = "Nobody pays less than $15.00 tonight. A viewer who only joins at 20:03 pays $20.00."
  expect tab.texts(css(".finding h3")) == ["☕ Mug 20:02–20:15"]
  expect tab.texts(css(".topic-true_claim .finding p")) == [text]
  expect copy_findings(tab)[8..] == [
    "Claims that hold",
    "- Mug, 20:02–20:15. {text}",
    "  Join by 20:02 > Claim Shop at 20:02 > Buy at 20:02 for $15.00",
  ]
}

test "a newcomer counts in a claim's last minute, and not after it" {
  (drop_end, warning) = each((14, " A viewer who only joins at 20:14 pays $20.00."), (15, ""))
  tab = open_show(mug_show([(0, drop_end, coupon_drop("Shop", :amount(5))), (2, 15, mug_claim)]))
  expect tab.texts(css(".finding p")) == ["Nobody pays less than $15.00 tonight.{warning}"]
}

test "the warning has the most that a newcomer pays, and the first minute of that" {
  tab = open_show(mug_show([
    (0, 3, coupon_drop("Shop", :amount(5))),
    (0, 6, coupon_drop("Brand", :amount(2), kind: :brand)),
    (10, 15, coupon_drop("Shop", :amount(5))),
    (2, 15, mug_claim),
  ]))
  expect tab.texts(css(".finding p"))
    == ["Nobody pays less than $13.00 tonight. A viewer who only joins at 20:06 pays $20.00."]
}

test "a finding's order can be shown on the phone, even while another product is on air" {
  tab = open_tab("/")
  tab.click("Join now")
  tab.click("Shop for Sneakers")
  tab.click("Show on phone: Espresso Maker, 21:08–21:15")
  expect tab.texts(css(".joined b")) == ["20:51"] and tab.texts(css(".clock")) == ["21:08"]
  expect tab.texts(css(".total b")) == ["$143.10"]
}

test "a minimum spend that two mugs would reach brings a note on the orders that aren't checked" {
  tab = open_show(mug_show([]))
  expect tab.texts(css("#desk-panel p"))[0] == "No viewer can pay less than an order costs you."
  expect copy_findings(tab)[..3] == ["Mug show", "", "Prices below cost"]

  save_form(tab, :new_clip(:coupon), [
    :enter("Name", "Pair"),
    :enter("From", "20:00"),
    :enter("Until", "20:03"),
    :enter("Amount off", "20"),
    :enter("Minimum spend", "40"),
    :enter("Valid for", "30"),
  ])
  expect tab.texts(css("#desk-panel > :first-child")) == [orders_note]
  expect tab.texts(css(".tally span"))[0] == "0 prices below cost"

  save_form(tab, :clip("Pair coupon, 20:00–20:03"), [:enter("Minimum spend", "")])
  expect not tab.is_visible(orders_note)
  expect tab.texts(css(".finding h3")) == ["☕ Mug 20:00–20:20"]
  expect tab.texts(css(".topic-loss .finding p"))
    == ["It sells for $0.00 and costs $12.00, so you lose $12.00 an order."]
}

test "the sample's copied findings have the note under their title" {
  copied = copy_findings(open_tab("/"))
  expect copied[..2] == ["Friday Night Finds", orders_note]
  expect copied[2..].filter(line => not line.starts_with("- ") and not line.starts_with("  "))
    == ["", "Prices below cost", "", "False claims", "", "Claims that hold"]
}

// This is the example in README.md.
test "moving Early bird eight minutes earlier leaves just the Espresso Maker's loss and false claim" {
  tab = open_tab("/")
  expect tab.texts(css(".tally span")) == ["3 prices below cost", "2 false claims"]
  for _ in 0..8 { nudge(tab, "Early bird", "left") }
  expect tab.is_visible("Early bird coupon, 20:04–20:08")
  expect tab.texts(css(".tally span")) == ["1 price below cost", "1 false claim"]
  expect tab.texts(css(":is(.topic-loss, .topic-false_claim) h3"))
    == ["☕ Espresso Maker 21:08–21:15", "☕ Espresso Maker 20:57–21:05"]
  expect findings(tab, "true_claim")[2..4] == [
    "20:32–20:40",
    "Nobody pays less than $84.00 tonight. A viewer who only joins at 20:32 pays $99.00.",
  ]
}
