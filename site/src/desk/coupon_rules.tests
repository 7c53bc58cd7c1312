import test_tabs { css, open_tab }

with test_tabs

test "switching a pair off keeps it out of the checkout, until that's undone" {
  tab = open_tab("/")
  tab.click("Coupon rules")
  expect tab.is_checked("Brand + Platform") and not tab.is_checked("Brand + Fan club")
  tab.click("Brand + Platform")

  // The shop's 5.00 and then 15% of 94.00 beat the brand's 10.00 and the shop's 5.00.
  expect tab.texts(css(".receipt .saving b")) == ["−$30.00", "−$5.00", "−$14.10"]
  expect tab.texts(css(".wallet li"))[2].ends_with("Doesn't combine with Early bird")
  tab.click("Undo")
  expect tab.is_checked("Brand + Platform") and tab.texts(css(".total b")) == ["$71.40"]
}

test "moving the percentage to the front makes it worth more" {
  tab = open_tab("/")
  tab.click("Coupon rules")
  tab.focus("Move Platform")
  for key in ["space", "up", "up", "space"] { tab.press(key) }
  expect tab.texts(css(".kind")) == [
    "1. Platform Early bird",
    "2. Brand Audio deal",
    "3. Shop Welcome, Big spender",
    "4. Fan club Thank you",
  ]
  expect tab.texts(css(".receipt .saving b")) == ["−$30.00", "−$14.85", "−$10.00", "−$5.00"]
  expect tab.texts(css(".total b")) == ["$69.15"]
}
