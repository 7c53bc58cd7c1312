import test_tabs { css, open_tab }

with test_tabs

test "the wallet says which coupons she holds, missed or let expire" {
  tab = open_tab("/")
  tab.type("Viewer joins", "7")
  tab.type("Playhead", "40")
  expect tab.texts(css(".wallet li")) == [
    "Audio deal 2 min left $10 off · Used",
    "Welcome Gone before she joined $5 off, min. spend $30",
    "Early bird Expired 20:40 15% off, up to $20",
  ]
}

test "the wallet says why a coupon that she holds isn't used" {
  tab = open_tab("/")
  tab.type("Playhead", "60")
  expect tab.texts(css(".wallet .held"))
    == ["Big spender 31 min left $40 off, min. spend $180 · Price too low"]
  tab.click("Shop for Dew Serum")
  tab.type("Playhead", "25")
  expect tab.texts(css(".wallet .held"))[2]
    == "Audio deal On screen now $10 off · For another product"
}

test "the wallet is empty before the first drop" {
  tab = open_tab("/")
  tab.type("Playhead", "1")
  expect tab.is_visible("None has been dropped yet.") and tab.count(css(".wallet li")) == 0
}
