import test_tabs { css, open_tab, wait }
import ./measuring { axis_of }

with test_tabs

test "a coupon is solid while it drops and striped until it expires, and what she missed is shaded" {
  tab = open_tab("/")
  tab.type("Viewer joins", "7")
  axis = axis_of(tab)
  expect axis.minutes(tab.bounding_box(css("[aria-label^='Early bird'] .body"))) == (12.0, 16.0)
  expect axis.minutes(tab.bounding_box(css("[aria-label^='Early bird']"))) == (12.0, 40.0)
  expect axis.minutes(tab.bounding_box(css(".unseen"))) == (0.0, 7.0)
}

test "each clip is on its own track" {
  tab = open_tab("/")
  expect tab.texts(css(".tint-segment .clip"))
    == ["🧴 Dew Serum", "🎧 Headphones", "☕ Espresso Maker", "👟 Sneakers"]
  expect tab.texts(css(".tint-flash .clip")) == ["🧴 $39", "🎧 $99", "☕ $169", "👟 $69"]
  expect tab.texts(css(".tint-coupon .clip")) == [
    "Welcome · $5 off",
    "Early bird · 15% off",
    "🎧 Audio deal · $10 off",
    "Big spender · $40 off",
    "Thank you · 10% off",
  ]
  expect tab.count(css(".tint-gift .clip")) == 3 and tab.count(css(".tint-boast .clip")) == 4
}

test "the false minutes of a claim are marked on its clip" {
  tab = open_tab("/")
  expect tab.count(css(".verdict.is-false")) == 2 and tab.count(css(".verdict")) == 5
  clip = tab.bounding_box("Dew Serum claim, 20:09–20:18")
  marked = tab.bounding_box(css("[aria-label^='Dew Serum claim'] .is-false"))
  expect marked.x == clip.x and (clip.width / marked.width * 10.0).round() == 30.0
}

test "each coupon on the receipt has a trail from its claim to the playhead" {
  tab = open_tab("/")
  tab.type("Viewer joins", "7")
  axis = axis_of(tab)
  expect tab.count(css(".trail")) == 2
  expect axis.minutes(tab.bounding_box(css("[aria-label^='Early bird'] .trail"))) == (15.5, 37.5)
  expect axis.minutes(tab.bounding_box(css("#playhead"))) == (37.0, 38.0)
}

test "a click on the ruler puts the playhead in that minute" {
  tab = open_tab("/")
  minute = each(0, 61, 89)
  tab.point_at(css("#ruler"), axis_of(tab).pixels(F64(minute) + 0.7), 15.0)
  tab.pointer_down()
  tab.pointer_up()
  expect tab.value("Playhead") == "{minute}"
}

test "a clip's tooltip has its terms" {
  tab = open_tab("/")
  expect tab.attribute("Early bird coupon, 20:12–20:16", "data-tip")
    == "Early bird coupon: Platform, 15% off, up to $20, valid for 25 min"
}

test "on a narrow screen only the timeline scrolls sideways, and it follows the playhead" {
  tab = open_tab("/")
  tab.resize(390, 800)
  tab.click("Show on phone: Sneakers, 21:17–21:25")
  wait(1s)
  expect 80.0 < tab.bounding_box(css("#playhead")).x < 380.0
  for name in ["Findings", "Products", "Coupon rules"] {
    tab.click(name)
    expect not tab.overflows_horizontally(css("html"))
  }
}
