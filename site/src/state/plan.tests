import random
import test_tabs { BrowserTab, css, open_tab, wait }
import ../helpers { deleting, perform, save_form, saved_show }

with test_tabs

fn edit_at_random(tab: BrowserTab, edit rng: random.Rng) {
  coupons = tab.count(css(".tint-coupon .clip"))
  if coupons == 0 {
    for step in ["Show", "Load the sample", "Replace"] { tab.click(step) }
    return
  }

  coupon = css(".tint-coupon .clip:nth-child({1 + rng.below(coupons)})")
  match rng.below(20) {
    0 => tab.press_in(coupon, "delete")
    1 => tab.click("Brand + Shop")
    2 => {
      tab.press_in(coupon, "enter")
      for step in ["Works on flash prices", "Save"] { tab.click(step) }
    }
    else => tab.press_in(coupon, ["left", "right", "shift+right"][rng.below(3)])
  }
}

test "Undo goes back through every show of a long session" {
  set_time_limit(5m)
  tab = open_tab("/")
  tab.click("Coupon rules")
  var rng = random.new(1), shows = List<Show>()
  while shows.size < 250 {
    edit_at_random(tab, edit rng)
    stored = saved_show(tab) else panic("each edit is saved")
    if shows.last() != stored { shows.push(stored) }
  }

  for earlier in reverse shows {
    expect saved_show(tab) == earlier
    tab.press("ctrl+z")
  }

  expect tab.is_disabled("Undo")
}

test "two tabs keep each other's changes, and one can't undo over the other's" {
  (first, second) = (open_tab("/"), open_tab("/"))
  first.press_in("Welcome coupon, 20:02–20:07", "right")
  wait(1s)
  second.press_in("Face mask gift, 20:06–20:18", "left")
  wait(1s)
  for tab in [first, second] {
    expect tab.is_visible("Welcome coupon, 20:03–20:08")
      and tab.is_visible("Face mask gift, 20:05–20:17")
  }

  expect first.is_disabled("Undo") and not second.is_disabled("Undo")
}

test "a form that's open while another tab edits keeps that edit when it's saved" {
  (first, second) = (open_tab("/"), open_tab("/"))
  first.click("Show")
  first.click("Settings…")
  first.type("Title", "Saturday")
  second.press_in("Welcome coupon, 20:02–20:07", "right")
  wait(1s)
  first.click("Save")
  wait(1s)
  for tab in [first, second] {
    expect tab.texts(css("h1")) == ["Saturday"] and tab.is_visible("Welcome coupon, 20:03–20:08")
  }
}

test "a coupon's form doesn't take back a move that another tab made while it was open" {
  (first, second) = (open_tab("/"), open_tab("/"))
  first.click("Welcome coupon, 20:02–20:07")
  first.type("Name", "Hello")
  second.press_in("Welcome coupon, 20:02–20:07", "right")
  wait(1s)
  first.click("Save")
  wait(1s)
  for tab in [first, second] { expect tab.is_visible("Hello coupon, 20:03–20:08") }
}

test "a clip whose form is open moves with the rest when another tab moves the show" {
  (first, second) = (open_tab("/"), open_tab("/"))
  first.click("Welcome coupon, 20:02–20:07")
  save_form(second, :settings, [:enter("Starts at", "19:30")])
  wait(1s)
  first.click("Save")
  expect first.is_visible("Welcome coupon, 19:32–19:37")
}

test "a coupon can't be saved for a product that another tab has just deleted" {
  (first, second) = (open_tab("/"), open_tab("/"))
  first.click("Audio deal coupon, 20:24–20:28")
  perform(second, deleting(:product("Headphones")))
  wait(1s)
  expect first.value("Product") != ""
  first.click("Save")
  expect first.is_visible("Something on the timeline is for a product that isn't in the show.")
  expect first.count(css(".clip")) == 15
}

test "a saved show that can't be read gives way to the sample, and the page says so" {
  tab = open_tab("/")
  expect tab.count(css(".alert")) == 0
  tab.store(:local, "show", `{"title":"Half a show"`)
  tab.reload()
  expect tab.texts(css("h1")) == ["Friday Night Finds"] and tab.count(css(".alert")) == 1
}
