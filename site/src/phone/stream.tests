import test_tabs { BrowserTab, css, wait }
import ../helpers { money_off, mug_show, open_show }

with test_tabs

// Whether all of a bubble shows, between the stream's top line and the checkout.
fn is_in_picture(tab: BrowserTab, selector: Str) -> Bool {
  wait(1s)
  bubble = tab.bounding_box(css(selector))
  (top, checkout) = (tab.bounding_box(css(".stream .top")), tab.bounding_box(css(".phone .app")))
  bubble.y >= top.y + top.height
    and bubble.y + bubble.height <= checkout.y
    and bubble.x + bubble.width <= top.x + top.width
}

test "the first of seven coupons that drop at once can be seen on the stream" {
  tab = open_show(mug_show(List.filled(7, (0, 20, money_off(:shop, 1)))))
  expect is_in_picture(tab, ".bubbles p:first-child")
}
