import test_tabs { css, open_tab }

with test_tabs

test "each clip is on its own track" {
  tab = open_tab("/")
  expect tab.texts(css(".tint-segment .clip"))
    == ["🧴 Dew Serum", "🎧 Headphones", "☕ Espresso Maker", "👟 Sneakers"]
  expect tab.texts(css(".tint-flash .clip")) == ["🧴 $39", "🎧 $99", "☕ $169", "👟 $69"]
  expect tab.texts(css(".tint-coupon .clip")) == [
    "Welcome · $5 off",
    "Early bird · 15% off",
    "🎧 Audio deal · $10 off",
    "Big spender · $40 off",
    "Thank you · 10% off",
  ]
  expect tab.count(css(".tint-gift .clip")) == 3 and tab.count(css(".tint-boast .clip")) == 4
}
