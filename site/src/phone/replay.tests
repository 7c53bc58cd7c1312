// "Show on phone", for a loss whose order isn't her cheapest.
import test_tabs { BrowserTab, css }
import ../helpers { coupon_drop, mug_show, open_show, save_form }

with test_tabs

// With both coupons she pays 5.00, and 10.00 is paid back. With Half alone she pays 10.00.
fn replay_loss() -> BrowserTab {
  ten = coupon_drop("Ten", :amount(10), kind: :brand, is_paid_back: true)
  half = coupon_drop("Half", :percent(50, none))
  var plan = mug_show([(0, 3, ten), (0, 3, half)], limit: 2)
  plan.products[0].cost = 10.50
  tab = open_show(plan)
  tab.click("Show on phone: Mug, 20:00–20:20")
  tab
}

test "the phone plays back the loss's own order, and says so" {
  tab = replay_loss()
  expect tab.texts(css(".item span, .total b")) == ["Mug × 2", "$20.00"]
  expect tab.texts(css(".backstage :is(dt, dd)"))
    == ["Costs you, with gifts", "$21.00", "You lose", "$1.00"]
  expect tab.texts(css(".wallet small")) == ["$10 off · Not used", "50% off · Used"]
  expect tab.count(css(".replay-note")) == 1

  tab.click("Show her cheapest")
  expect tab.texts(css(".item span, .total b")) == ["Mug × 2", "$15.00"]
  expect tab.texts(css(".backstage dd")) == ["$10.00", "$21.00", "$4.00"]
  expect tab.count(css(".replay-note")) == 0
}

test "any change of scene, or of the show, brings back her cheapest order" {
  tab = replay_loss()
  change = each("playhead", "play", "joining", "product", "number", "show", "lowest")
  match change {
    "playhead" => tab.click("Forward a minute")
    "play" => tab.click("Play")
    "joining" => tab.type("Viewer joins", "1")
    "product" => tab.click("Follow the host")
    "number" => tab.type("How many", "1")
    "show" => save_form(tab, :clip("Half coupon, 20:00–20:03"), [:click("Paid back to me")])
    else => for target in ["Products", "Show on phone: Mug at its lowest"] { tab.click(target) }
  }

  expect tab.count(css(".replay-note")) == 0
  expect tab.texts(css(".total b")) == match change {
    "joining" => []
    "number" | "lowest" => ["$5.00"]
    else => ["$15.00"]
  }
}
