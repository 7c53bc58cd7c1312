import test_tabs { BrowserTab, css, open_tab }
import ../helpers { clip_named, deleting, opening, perform, save_form }
import ../timeline/measuring { axis_of }

with test_tabs

test "a new coupon starts at the playhead, and reaches the checkout" {
  tab = open_tab("/")
  tab.click("Add a coupon drop")
  expect tab.value("From") == "20:37" and tab.value("Until") == "20:40"
  tab.type("Name", "Mystery")
  tab.type("Discount", "A percentage")
  tab.type("Percent off", "50")
  tab.type("Most off", "12.34")
  tab.click("Save")

  // It takes the place of the other shop coupon. Then 15% of 76.66 is 11.499.
  expect tab.texts(css(".receipt .saving b")) == ["−$30.00", "−$10.00", "−$12.34", "−$11.49"]
  expect tab.texts(css(".total b")) == ["$65.17"]
  expect tab.texts(css(".wallet li"))[0].ends_with("Doesn't combine with Mystery")
}

test "a mistake keeps the form open with what was typed, and Cancel changes nothing" {
  tab = open_tab("/")
  save_form(tab, :clip("Headphones flash price, 20:32–20:42"), [
    :enter("Until", "20:50"), :enter("Flash price", "98.999"),
  ])
  expect tab.is_visible("“Flash price” needs an amount such as 19.99, from 0 to a million.")
  expect tab.value("Until") == "20:50"
  tab.click("Cancel")
  expect tab.is_disabled("Undo")
  tab.click("Headphones flash price, 20:32–20:42")
  expect tab.value("Flash price") == "99.00" and tab.count(css("dialog .alert")) == 0
}

test "keeping a coupon off flash prices shows in the wallet" {
  tab = open_tab("/")
  save_form(tab, :clip("Early bird coupon, 20:12–20:16"), [:click("Works on flash prices")])
  expect tab.texts(css(".total b")) == ["$84.00"]
  expect tab.texts(css(".wallet li"))[1].ends_with("Not on flash prices")
}

test "a claim about a product that has left the shelf is false" {
  tab = open_tab("/")
  save_form(tab, :clip("Dew Serum segment, 20:00–20:20"), [
    :click("Stays on sale until the show ends"),
  ])
  save_form(tab, :new_clip(:boast), [:enter("Product", "Dew Serum")])
  expect tab.texts(css(".topic-false_claim h3"))[1] == "🧴 Dew Serum 20:37–20:45"
  expect tab.is_visible("The host calls it tonight's lowest, but it isn't on sale.")
}

test "deleting a gift takes it out of the cost" {
  tab = open_tab("/")
  perform(tab, deleting(:clip("Bean grinder gift, 21:00–21:15")))
  expect tab.texts(css(".topic-loss h3"))
    == ["🎧 Headphones 20:32–20:36", "🎧 Headphones 20:36–20:40"]
}

test "something that's added in the last minute fits in the show" {
  tab = open_tab("/")
  tab.type("Playhead", "89")
  save_form(tab, :new_clip(:gift), [:enter("Gift", "Socks"), :enter("Cost to you", "2")])
  expect tab.is_visible("Socks gift, 21:29–21:30")
  expect tab.texts(css(".backstage dd")) == ["$48.00", "$41.00"]
}

test "a double click on a track adds something at that minute" {
  tab = open_tab("/")
  lane = css(".tint-flash .lane")
  tab.point_at(lane, axis_of(tab).pixels(47.5), 12.0)
  tab.double_click(lane)
  expect tab.value("From") == "20:47" and tab.value("Product") == "3"
}

fn double_click_at(tab: BrowserTab, track: Str, minute: Int) {
  lane = css(".tint-{track} .lane")

  // No clip reaches the very top of its lane.
  tab.point_at(lane, axis_of(tab).pixels(F64(minute) + 0.5), 1.5)
  tab.double_click(lane)
}

// Closes the form, and returns the product that it offered.
fn take_offer(tab: BrowserTab) -> List<Text> {
  offered = tab.texts(css("[aria-label='Product'] option:checked"))
  tab.click("Cancel")
  offered
}

test "after a loss is played back, a new clip is for the host's product and the phone keeps its own" {
  tab = open_tab("/")
  tab.click("Show on phone: Headphones, 20:32–20:36")
  for (track, minute, product) in [("gift", 80, "Sneakers"), ("flash", 47, "Espresso Maker")] {
    double_click_at(tab, track, minute)
    expect take_offer(tab) == [product]
    expect tab.texts(css(".receipt .item, .clock")) == ["20:32", "Headphones $129.00"]
  }

  tab.click("Add a coupon drop")
  expect take_offer(tab) == ["Any product"]
  expect tab.texts(css(".receipt .item, .clock")) == ["20:32", "Headphones $129.00"]
}

test "a new clip starts with the host's product, however the phone got its own" {
  set_time_limit(120s)
  tab = open_tab("/")

  // Nobody is on air from 20:45 until 21:10, when following the host gives the first product.
  tab.press_in("Espresso Maker segment, 20:45–21:10", "delete")
  tab.click(
    each(
      "Follow the host",
      "Shop for Espresso Maker",
      "Show on phone: Headphones, 20:32–20:36",
      css("[aria-label='Lowest prices for Sneakers'] .lane"),
    )
  )

  for (minute, product) in [
    (19, "Dew Serum"), (20, "Headphones"), (50, "Dew Serum"), (70, "Sneakers"),
  ] {
    tab.type("Playhead", "{minute}")
    on_phone = tab.texts(css(".phone"))
    for track in Track.all {
      expected = if track is :coupon { "Any product" } else { product }
      tab.click("Add a {track.noun}")
      expect take_offer(tab) == [expected]
      double_click_at(tab, track.name, minute)
      expect take_offer(tab) == [expected]
    }

    expect tab.texts(css(".phone")) == on_phone
  }
}

test "a discount keeps its number and cap as its unit changes, and a hidden cap isn't read" {
  tab = open_tab("/")
  perform(tab, opening(:clip("Early bird")))
  tab.type("Discount", "A fixed amount")
  expect tab.value("Amount off") == "15"
  tab.type("Discount", "A percentage")
  expect tab.value("Most off") == "20.00"
  perform(tab, [:enter("Most off", "x"), :enter("Discount", "A fixed amount"), :click("Save")])
  expect tab.count(css("dialog")) == 0
  expect tab.attribute(clip_named("Early bird"), "data-tip")
    == "Early bird coupon: Platform, $15 off, valid for 25 min"
  expect tab.texts(css(".clock")) == ["20:37"] and tab.texts(css(".total b")) == ["$69.00"]
}
