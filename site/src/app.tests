import test_tabs { css, open_tab, wait }

with test_tabs

test "the shortcuts move the playhead and the viewer, and undo" {
  tab = open_tab("/")
  for key in ["l", "l", "v", "j", "l", "l"] { tab.press(key) }
  expect tab.texts(css(".clock")) == ["20:40"] and tab.texts(css(".joined b")) == ["20:39"]
  tab.press("k")
  wait(900ms)
  tab.press("k")
  wait(2s)
  expect tab.texts(css(".clock")) == ["20:42"]
  tab.press_in("Welcome coupon, 20:02–20:07", "delete")
  tab.press("ctrl+z")
  expect tab.count(css(".clip")) == 20
  tab.press("ctrl+shift+z")
  expect tab.count(css(".clip")) == 19
}

test "a shortcut's key does nothing while a form is open" {
  tab = open_tab("/")
  tab.click("Welcome coupon, 20:02–20:07")
  tab.press_in("Cancel", "l")
  tab.press("escape")
  expect tab.count(css("dialog")) == 0 and tab.texts(css(".clock")) == ["20:37"]
}

test "the help opens and closes" {
  tab = open_tab("/")
  if each(true, false) { tab.click("Help") } else { tab.press("?") }
  expect tab.is_visible("Have the viewer join now") and tab.has_text(css("dialog"), "How many")
  tab.click("Close")
  expect tab.count(css("dialog")) == 0
}

test "random use never breaks the page" {
  set_time_limit(5m)
  open_tab("/").run_random_steps(150)
}
