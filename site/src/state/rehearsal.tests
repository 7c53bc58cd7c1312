import test_tabs { css, open_tab, wait }

with test_tabs

test "playing moves the playhead, stops at the end, and then starts over" {
  tab = open_tab("/")
  tab.type("Playhead", "80")
  tab.click("Play")
  wait(900ms)
  expect tab.texts(css(".clock")) == ["21:22"]
  wait(10s)
  expect tab.texts(css(".clock")) == ["21:29"]
  tab.click("Play")
  expect tab.texts(css(".clock")) == ["20:00"]
}

test "moving the playhead by hand pauses it, and can't take it out of the show" {
  tab = open_tab("/")
  tab.click("Play")
  tab.type("Playhead", "0")
  wait(2s)
  tab.click("Back a minute")
  tab.click("Forward a minute")
  expect tab.texts(css(".clock")) == ["20:01"]
}

test "the viewer can join at the start, at the playhead or anywhere else" {
  tab = open_tab("/")
  tab.click("Join now")
  expect tab.texts(css(".joined")) == ["Viewer joined at 20:37"]
  tab.type("Viewer joins", "12")
  expect tab.texts(css(".joined")) == ["Viewer joined at 20:12"]
  tab.click("Join at the start")
  expect tab.texts(css(".joined")) == ["Viewer joined at 20:00"]
}
