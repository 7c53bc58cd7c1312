import json
import test_tabs { BrowserTab, css, open_tab }
import ./helpers { choose_from_menu, copy_findings, open_show, save_form, saved_show }
import ./rules/sample
import ./rules/show { Show }
import ./timeline/measuring { right_of }

with test_tabs

fn open_renamed() -> BrowserTab {
  tab = open_tab("/")
  save_form(tab, :clip("Early bird coupon, 20:12–20:16"), [:enter("Name", "خصم مبكر")])
  save_form(tab, :clip("Welcome coupon, 20:02–20:07"), [:enter("Name", "שלום")])
  save_form(tab, :product("Headphones"), [:enter("Name", "سماعات")])
  save_form(tab, :product("Espresso Maker"), [:enter("Name", "קפה")])
  tab.click("Findings")
  tab
}

test "a loss's times come after an Arabic or Hebrew name" {
  tab = open_renamed()
  expect tab.texts(css(".topic-loss h3"))
    == ["🎧 سماعات 20:32–20:36", "🎧 سماعات 20:36–20:40", "☕ קפה 21:08–21:15"]
  times = tab.bounding_boxes(css(".topic-loss time"))
  for at, heading in tab.bounding_boxes(css(".topic-loss h3")) {
    expect (right_of(times[at]) - right_of(heading)).abs() < 0.1
  }
}

test "names are saved, downloaded and copied just as they were typed" {
  tab = open_renamed()
  copied = copy_findings(tab)
  expect copied.has(
    "- سماعات, 20:32–20:36. It sells for $71.40 and costs $78.00, so you lose $6.60 an order."
  )
  expect copied.has(
    "  Join by 20:06 > Claim שלום at 20:06 > Claim خصم مبكر at 20:15 > Claim Audio deal at 20:27"
      + " > Buy at 20:32 for $71.40"
  )

  choose_from_menu(tab, "Download")
  expected = json.encode(sample.friday_night)
    .replace("Early bird", "خصم مبكر")
    .replace("Welcome", "שלום")
    .replace("Headphones", "سماعات")
    .replace("Espresso Maker", "קפה")
  expect tab.downloads()[0].text() == expected
  expect saved_show(tab) == json.decode<Show>(expected)
}

const hebrew = "שם"

// The sample, with one name for the show and for everything in it.
fn all_named(name: Str) -> Show {
  var plan = Show { ..sample.friday_night, title: name }
  for edit product in plan.products { (product.name, product.limit) = (name, 2) }
  for edit clip in plan.clips {
    match edit clip.content {
      :coupon(coupon) => coupon.name = name
      :gift(gift) => gift.name = name
      else => {}
    }
  }

  plan
}

fn times_in(texts: [Text], part: Str) -> Int {
  texts.sum(text => text.split_text(part).list().size - 1)
}

// A name can reach its neighbors unless it's in a <bdi>, between Unicode's marks for the same, or
// alone in a list's option.
fn expect_apart(tab: BrowserTab) {
  marked = "\u{2068}{hebrew}\u{2069}"
  shown = tab.texts(css("body"))
  options = tab.texts(css("dialog select"))
  expect times_in(shown, hebrew)
    == tab.texts(css("bdi", text: hebrew)).size
      + times_in(shown, marked)
      + times_in(options, hebrew)
  expect tab.count(css("[data-tip*='{hebrew}']")) == tab.count(css("[data-tip*='{marked}']"))
}

test "wherever a name is shown, it's kept apart from what's around it" {
  set_time_limit(120s)
  tab = open_show(all_named(hebrew))
  expect times_in(tab.texts(css("body")), hebrew) > 40

  // These have drops, claims, gifts, coupons that don't combine, and nothing on sale or on air.
  tab.click(css(".shelf :nth-child(4)"))
  for minute in [3, 37, 50, 62, 69] {
    tab.type("Playhead", "{minute}")
    expect_apart(tab)
  }

  first_product = css("tbody tr:first-child .link")
  for target in [
    "Coupon rules", "Add a gift", "Cancel", "Show", "Load the sample", "Cancel", "Products",
    first_product, "Delete",
  ] {
    tab.click(target)
    expect_apart(tab)
  }

  tab.type("Playhead", "0")
  expect_apart(tab)
}

test "a caption has its name and then its discount, even if the name tries to turn the line round" {
  tab = open_renamed()
  name = each("תודה 7", "\u{2069}תודה", "\u{202e}Thanks")
  save_form(tab, :clip("Thank you coupon, 21:08–21:13"), [:enter("Name", name)])
  captions = ".tint-coupon .words"
  expect tab.texts(css(captions))[..2] == ["שלום · $5 off", "خصم مبكر · 15% off"]

  // Each name starts where the caption's padding ends. The third has its product's picture first.
  names = tab.bounding_boxes(css("{captions} bdi"))
  for at, caption in tab.bounding_boxes(css(captions)) {
    if at != 2 { expect (names[at].x - caption.x - 7.0).abs() < 0.1 }
  }
}
