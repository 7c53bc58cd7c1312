import test_tabs { BrowserTab, css, wait }
import ../helpers { coupon_drop, mug, mug_show, open_show }
import ../rules/show { Boast, Clip, Product }

with test_tabs

// Whether all of a bubble shows, between the stream's top line and the checkout.
fn is_in_picture(tab: BrowserTab, selector: Str) -> Bool {
  wait(1s)
  bubble = tab.bounding_box(css(selector))
  (top, checkout) = (tab.bounding_box(css(".stream .top")), tab.bounding_box(css(".phone .app")))
  bubble.y >= top.y + top.height
    and bubble.y + bubble.height <= checkout.y
    and bubble.x + bubble.width <= top.x + top.width
}

test "the first of seven coupons that drop at once can be seen on the stream" {
  tab = open_show(mug_show(List.filled(7, (0, 20, coupon_drop("Shop", :amount(1))))))
  expect is_in_picture(tab, ".bubbles p:first-child")
}

test "the first bubble shows and the keys reach the last, for any number of drops and claims" {
  var crowded = mug_show(List.filled(each(1, 4, 24), (0, 20, coupon_drop("Shop", :amount(1)))))
  for id in 100..100 + each(0, 2, 19) {
    crowded.products.push(Product { ..mug, id, name: "W".repeat(40) })
    crowded.clips.push(Clip { ..crowded.clips[0], id, content: :boast(Boast { product: id }) })
  }

  tab = open_show(crowded)
  expect is_in_picture(tab, ".bubbles p:first-child")
  tab.press_in(css(".phone .app"), "shift+tab")
  tab.press("end")
  expect is_in_picture(tab, ".bubbles p:last-child")
}
