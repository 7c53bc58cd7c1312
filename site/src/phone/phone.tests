import test_tabs { css, open_tab }
import ../helpers { save_form }

with test_tabs

test "the checkout applies each discount in the stated order, and says what the shop loses" {
  tab = open_tab("/")
  expect tab.texts(css(".receipt li")) == [
    "Headphones $129.00",
    "⚡ Flash price Now $99.00 −$30.00",
    "🎟️ Audio deal $10 off, claimed 20:27 −$10.00",
    "🎟️ Welcome $5 off, claimed 20:06 −$5.00",
    "🎟️ Early bird 15% off, claimed 20:15 −$12.60",
    "🎁 Travel case Free",
    "She pays $71.40",
  ]
  expect tab.texts(css(".backstage dd")) == ["$84.00", "$12.60"] and tab.is_visible("You lose")
}

test "a viewer who joins later doesn't have the coupons that she missed" {
  tab = open_tab("/")
  tab.type("Viewer joins", "16")
  expect tab.texts(css(".receipt .saving b")) == ["−$30.00", "−$10.00"]
  expect tab.texts(css(".total b")) == ["$89.00"]
  expect tab.texts(css(".backstage dd")) == ["$84.00", "$5.00"] and tab.is_visible("You keep")
  tab.type("Viewer joins", "38")
  expect tab.is_visible("She doesn't join until 20:38.") and tab.count(css(".receipt")) == 0
}

test "the phone follows the host until a product is picked" {
  tab = open_tab("/")
  tab.type("Playhead", "50")
  expect tab.texts(css(".receipt .item")) == ["Espresso Maker $199.00"]
  tab.click("Shop for Sneakers")
  expect tab.is_visible("Sneakers isn't on sale at 20:50.")
  tab.click("Follow the host")
  expect tab.texts(css(".total b")) == ["$159.00"]
}

test "the stream shows the drop that's open, and whether the host is telling the truth" {
  tab = open_tab("/")
  tab.type("Playhead", "11")
  expect tab.texts(css(".bubbles p")) == ["“Dew Serum: lowest tonight!” False"]
  tab.click("Forward a minute")
  expect tab.texts(css(".bubbles p"))
    == ["🎟️ Early bird: 15% off", "“Dew Serum: lowest tonight!” True"]
}

test "the segment that began last is on air, and with none the checkout has the first product" {
  tab = open_tab("/")
  save_form(tab, :clip("Sneakers segment"), [:enter("From", "20:30"), :enter("Until", "20:35")])
  for (minute, on_air, in_checkout, paid) in [
    (29, "Headphones", "Headphones", "$96.90"),
    (30, "Sneakers", "Sneakers", "$71.40"),
    (34, "Sneakers", "Sneakers", "$71.40"),
    (35, "Headphones", "Headphones", "$71.40"),
    (75, "Friday Night Finds", "Dew Serum", "$44.10"),
  ] {
    tab.type("Playhead", "{minute}")
    expect tab.texts(css(".stream .title, .item span, .total b")) == [on_air, in_checkout, paid]
  }
}
