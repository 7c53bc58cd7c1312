import random
import test_tabs { BrowserTab, css, open_tab }
import ../helpers { saved_show }

with test_tabs

fn edit_at_random(tab: BrowserTab, edit rng: random.Rng) {
  coupons = tab.count(css(".tint-coupon .clip"))
  if coupons == 0 {
    for step in ["Show", "Load the sample", "Replace"] { tab.click(step) }
    return
  }

  coupon = css(".tint-coupon .clip:nth-child({1 + rng.below(coupons)})")
  match rng.below(20) {
    0 => tab.press_in(coupon, "delete")
    1 => tab.click("Brand + Shop")
    2 => {
      tab.press_in(coupon, "enter")
      for step in ["Works on flash prices", "Save"] { tab.click(step) }
    }
    else => tab.press_in(coupon, ["left", "right", "shift+right"][rng.below(3)])
  }
}

test "Undo goes back through every show of a long session" {
  set_time_limit(5m)
  tab = open_tab("/")
  tab.click("Coupon rules")
  var rng = random.new(1), shows = List<Show>()
  while shows.size < 250 {
    edit_at_random(tab, edit rng)
    stored = saved_show(tab) else panic("each edit is saved")
    if shows.last() != stored { shows.push(stored) }
  }

  for earlier in reverse shows {
    expect saved_show(tab) == earlier
    tab.press("ctrl+z")
  }

  expect tab.is_disabled("Undo")
}
