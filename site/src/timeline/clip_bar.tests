import test_tabs { BrowserTab, css, open_tab, wait }
import ../helpers { open_show }
import ../rules/sample
import ./measuring { axis_of }

with test_tabs

const early_bird = "Early bird coupon, 20:12–20:16"

// Presses on a clip, `inset` pixels from its left edge, and moves the pointer by some minutes.
fn pull(tab: BrowserTab, clip: Str, inset: F64, minutes: F64) {
  (box, axis) = (tab.bounding_box(clip), axis_of(tab))
  tab.point_at(clip, inset, 10.0)
  tab.pointer_down()
  x = box.x + inset - axis.box.x + axis.pixels(minutes)
  tab.point_at(css("#ruler"), x, box.y - axis.box.y + 10.0)
}

test "dragging a coupon earlier mends a loss as it goes, and is one step to undo" {
  tab = open_tab("/")
  pull(tab, early_bird, 60.0, -8.0)
  expect tab.texts(css(".readout")) == ["20:04–20:08"]
  expect tab.texts(css(".tally span"))[0] == "1 price below cost"
  tab.pointer_up()
  expect tab.is_visible("Early bird coupon, 20:04–20:08") and tab.count(css("dialog")) == 0
  tab.click("Undo")
  expect tab.is_visible(early_bird) and tab.is_disabled("Undo")
  tab.click("Redo")
  tab.reload()
  expect tab.is_visible("Early bird coupon, 20:04–20:08")
}

test "Escape calls off a drag" {
  tab = open_tab("/")
  pull(tab, early_bird, 60.0, 20.0)
  expect tab.is_visible("Early bird coupon, 20:32–20:36")
  tab.press("escape")
  tab.pointer_up()
  expect tab.is_visible(early_bird) and tab.is_disabled("Undo") and tab.count(css("dialog")) == 0
}

test "a clip's edges resize it, down to one minute" {
  tab = open_tab("/")
  pull(tab, "Headphones flash price, 20:32–20:42", 2.0, -3.0)
  tab.pointer_up()
  resized = "Headphones flash price, 20:29–20:42"
  pull(tab, resized, tab.bounding_box(resized).width - 2.0, -20.0)
  tab.pointer_up()
  expect tab.is_visible("Headphones flash price, 20:29–20:30")
}

test "a flash that does nothing is dragged and resized like any other" {
  var plan = sample.friday_night
  plan.products[1].list_price = 90
  tab = open_show(plan)
  pull(tab, "Headphones flash price, 20:32–20:42, no effect", 30.0, 1.0)
  tab.pointer_up()
  pull(tab, "Headphones flash price, 20:33–20:43, no effect", 0.5, -3.0)
  tab.pointer_up()
  expect tab.texts(css(".topic-idle_flash h3")) == ["🎧 Headphones 20:30–20:43"]
}

test "the keys move, resize and delete a clip" {
  tab = open_tab("/")
  tab.focus(early_bird)
  for _ in 0..14 { tab.press("left") }
  tab.press("shift+right")
  expect tab.is_focused("Early bird coupon, 20:00–20:05")
  expect tab.texts(css(".clock")) == ["20:37"]
  tab.press("delete")
  expect tab.count(css(".tint-coupon .clip")) == 4
}

test "a clip that's deleted in the middle of a drag comes back where it was" {
  tab = open_tab("/")
  pull(tab, early_bird, 60.0, 20.0)
  tab.press("delete")
  tab.pointer_up()
  expect tab.count(css(".tint-coupon .clip")) == 4
  tab.click("Undo")
  expect tab.is_visible(early_bird)
}

test "after a drag, Enter or a click still opens the clip" {
  tab = open_tab("/")
  pull(tab, early_bird, 60.0, 1.0)
  tab.pointer_up()
  moved = "Early bird coupon, 20:13–20:17"
  if each(true, false) { tab.press_in(moved, "enter") } else { tab.click(moved) }
  expect tab.value("From") == "20:13"
}

test "a finger moves a clip after resting on it" {
  tab = open_tab("/")
  (box, axis) = (tab.bounding_box(early_bird), axis_of(tab))
  tab.finger_down(early_bird, 60.0, 10.0)
  wait(1s)
  tab.finger_move(
    css("#ruler"),
    box.x + 60.0 - axis.box.x + axis.pixels(5.0),
    box.y - axis.box.y + 10.0,
  )
  tab.finger_up()
  expect tab.is_visible("Early bird coupon, 20:17–20:21") and tab.count(css("dialog")) == 0
}
