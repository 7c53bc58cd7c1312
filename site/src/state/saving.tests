import test_tabs { css, open_tab, wait }
import ../helpers { nudge, open_saved, reports_lost_edit }

with test_tabs

test "a saved show that can't be read gives way to the sample, and the page says so" {
  tab = open_tab("/")
  expect tab.count(css(".alert")) == 0
  tab.store(:local, "show", `{"title":"Half a show"`)
  tab.reload()
  expect tab.texts(css("h1")) == ["Friday Night Finds"] and tab.count(css(".alert")) == 1
}

test "the next edit ends the warning about an unreadable show, and sets its text aside" {
  tab = open_saved("not a show")
  warning = "The show that was saved here couldn't be read, so this is the sample."
  expect tab.texts(css("h1, .alert")) == ["Friday Night Finds", warning]
  nudge(tab, "Welcome", "right")
  expect tab.count(css(".alert")) == 0 and tab.stored(:local, "show.unread") == "not a show"
  tab.reload()
  expect tab.is_visible("Welcome coupon, 20:03–20:08")
}

test "a tab doesn't put its edits back in storage that was emptied" {
  tab = open_tab("/")
  nudge(tab, "Welcome", "right")
  tab.store(:local, "show", none)
  wait(1s)
  expect tab.stored(:local, "show") is none
  nudge(tab, "Early bird", "right")
  expect tab.is_visible("Welcome coupon, 20:02–20:07") and not reports_lost_edit(tab)
  expect tab.is_visible("Early bird coupon, 20:13–20:17")
}

test "edits that couldn't be saved stay on the page, and can be undone" {
  tab = open_tab("/")
  full_from = each(0, 1)
  for press in 0..4 {
    tab.set_storage_full(press >= full_from)
    nudge(tab, "Welcome", "right")
  }

  expect tab.is_visible("Welcome coupon, 20:06–20:11")
  for _ in 0..4 { tab.press("ctrl+z") }
  expect tab.is_visible("Welcome coupon, 20:02–20:07") and not reports_lost_edit(tab)
}
