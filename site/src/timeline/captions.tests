import test_tabs { BrowserTab, css, wait }
import ../helpers { mug, mug_show, open_show }
import ../rules/show { Content, Flash, Gift, Show }

with test_tabs

const flash: Content = :flash(Flash { product: mug.id, price: 15.50 })
const tea: Content = :gift(Gift { product: mug.id, name: "Tea", cost: 1 })

fn open_long(plan: Show) -> BrowserTab {
  tab = open_show(Show { ..plan, length: 180 })
  tab.resize(1440, 900)
  wait(1s)
  tab
}

fn is_any_cut(tab: BrowserTab) -> Bool { tab.overflows_horizontally(css(".caption")) }

test "short clips in a long show can be read whole, and their bars cover just their minutes" {
  tab = open_long(mug_show([(8, 13, flash), (8, 11, tea)]))
  expect tab.texts(css(".caption")) == ["☕ Mug", "☕ $15.50", "☕ Tea"]
  expect not is_any_cut(tab)
  minute = tab.bounding_box(css("#ruler")).width / 180.0
  expect tab.bounding_boxes(css(".clip")).map(bar => (bar.width / minute).to_fixed(1))
    == ["20.0", "5.0", "3.0"]
}

test "captions keep clear of a clip that touches theirs, and each bar opens its own clip" {
  tab = open_long(mug_show([(8, 13, flash), (13, 18, flash)]))
  [first, second] = tab.bounding_boxes(css(".tint-flash .caption")) else panic("there are two")
  [first_bar, second_bar] = tab.bounding_boxes(css(".tint-flash .clip")) else panic("there are two")
  expect not first.overlaps(second) and not first.overlaps(second_bar)
  expect not second.overlaps(first_bar)
  expect not is_any_cut(tab)
  for (from, until) in [("20:08", "20:13"), ("20:13", "20:18")] {
    tab.click("Mug flash price, {from}–{until}")
    expect tab.value("From") == from
    tab.click("Cancel")
  }
}

test "a caption at the end of the show uses the room before its clip" {
  tab = open_long(mug_show([(179, 180, flash)]))
  (caption, ruler) =
    (tab.bounding_box(css(".tint-flash .caption")), tab.bounding_box(css("#ruler")))
  expect not is_any_cut(tab) and caption.x + caption.width <= ruler.x + ruler.width
}

test "a caption with no room is cut short, until room is made" {
  tab = open_long(mug_show([(0, 20, flash), (20, 23, flash), (23, 40, flash)]))
  expect is_any_cut(tab)
  tab.press_in("Mug flash price, 20:00–20:20", "delete")
  expect not is_any_cut(tab)
}
