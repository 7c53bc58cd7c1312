import test_tabs { css, open_tab }

with test_tabs

test "each clip is on its own track" {
  tab = open_tab("/")
  expect tab.texts(css(".tint-segment .clip"))
    == ["🧴 Dew Serum", "🎧 Headphones", "☕ Espresso Maker", "👟 Sneakers"]
  expect tab.texts(css(".tint-flash .clip")) == ["🧴 $39", "🎧 $99", "☕ $169", "👟 $69"]
  expect tab.texts(css(".tint-coupon .clip")) == [
    "Welcome · $5 off",
    "Early bird · 15% off",
    "🎧 Audio deal · $10 off",
    "Big spender · $40 off",
    "Thank you · 10% off",
  ]
  expect tab.count(css(".tint-gift .clip")) == 3 and tab.count(css(".tint-boast .clip")) == 4
}

test "the false minutes of a claim are marked on its clip" {
  tab = open_tab("/")
  expect tab.count(css(".verdict.is-false")) == 2 and tab.count(css(".verdict")) == 5
  clip = tab.bounding_box("Dew Serum claim, 20:09–20:18")
  marked = tab.bounding_box(css("[aria-label^='Dew Serum claim'] .is-false"))
  expect marked.x == clip.x and (clip.width / marked.width * 10.0).round() == 30.0
}
