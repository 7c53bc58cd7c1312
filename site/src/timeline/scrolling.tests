import random
import test_tabs { BrowserTab, css, wait }
import ../helpers { open_show }
import ../rules/random_shows { random_show }
import ../rules/sample { friday_night }
import ../rules/show { Show }

with test_tabs

const long_show = Show { ..friday_night, length: 360 }

// Whether some of an element shows, between the tracks' labels and the timeline's right edge.
fn is_in_sight(tab: BrowserTab, selector: Str) -> Bool {
  wait(100ms)
  (box, frame) = (tab.bounding_box(css(selector)), tab.bounding_box(css("#scroller")))
  labels = tab.bounding_box(css(".tint-gift .row-label"))
  box.x + box.width > labels.x + labels.width and box.x < frame.x + frame.width
}

test "a clip that's moved by the keys stays in sight" {
  set_time_limit(120s)
  tab = open_show(long_show)
  tab.focus("Sneakers claim, 21:17–21:25")
  for _ in 0..30 { tab.press("right") }
  expect is_in_sight(tab, ":focus")
}

test "a clip that Tab comes to isn't left under the labels" {
  tab = open_show(long_show)
  tab.type("Playhead", "118")
  wait(1s)
  tab.press_in("Add a flash price", "tab")
  expect tab.is_focused("Dew Serum flash price, 20:08–20:18") and is_in_sight(tab, ":focus")
}

test "the viewer's flag stays in sight when the keys move it" {
  tab = open_show(long_show)
  tab.press_in("Viewer joins", "end")
  expect is_in_sight(tab, ".arrival .flag")
}

test "whatever Tab comes to on the timeline is in sight, and so is the part that a key moves" {
  set_time_limit(120s)
  seed = each(0..6)
  tab = open_show(Show { ..random_show(u64(seed)), length: 360 })
  tab.resize([390, 700, 1280][seed % 3], 800)
  var rng = random.stream(seed, 3)
  stops = tab.count(css(".sheet :is(button, input)"))
  tab.focus("Playhead")
  for direction in ["tab", "shift+tab"] {
    for _ in 1..stops {
      tab.press(direction)
      if tab.count(css("input:focus")) == 1 {
        expect is_in_sight(tab, ":focus + .flag")
        tab.press(["home", "end", "pageup", "right"][rng.below(4)])
        expect is_in_sight(tab, ":focus + .flag")
      } else if tab.count(css(".clip:focus")) == 1 {
        expect is_in_sight(tab, ":focus .body")
        (shift, edge) = [("", "start"), ("shift+", "end")][rng.below(2)]
        tab.press("{shift}{["left", "right"][rng.below(2)]}")
        expect is_in_sight(tab, ":focus .at-{edge}")
      }
    }
  }
}
