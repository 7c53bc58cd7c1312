import test_tabs { BrowserTab, css, wait }
import ../helpers { open_show }
import ../rules/sample { friday_night }
import ../rules/show { Show }

with test_tabs

const long_show = Show { ..friday_night, length: 360 }

// Whether some of an element shows, between the tracks' labels and the timeline's right edge.
fn is_in_sight(tab: BrowserTab, selector: Str) -> Bool {
  wait(100ms)
  (box, frame) = (tab.bounding_box(css(selector)), tab.bounding_box(css("#scroller")))
  labels = tab.bounding_box(css(".tint-gift .row-label"))
  box.x + box.width > labels.x + labels.width and box.x < frame.x + frame.width
}

test "a clip that's moved by the keys stays in sight" {
  set_time_limit(120s)
  tab = open_show(long_show)
  tab.focus("Sneakers claim, 21:17–21:25")
  for _ in 0..30 { tab.press("right") }
  expect is_in_sight(tab, ":focus")
}

test "a clip that Tab comes to isn't left under the labels" {
  tab = open_show(long_show)
  tab.type("Playhead", "118")
  wait(1s)
  tab.press_in("Add a flash price", "tab")
  expect tab.is_focused("Dew Serum flash price, 20:08–20:18") and is_in_sight(tab, ":focus")
}

test "the viewer's flag stays in sight when the keys move it" {
  tab = open_show(long_show)
  tab.press_in("Viewer joins", "end")
  expect is_in_sight(tab, ".arrival .flag")
}
