import test_tabs { BoundingBox, BrowserTab, css, open_tab, wait }
import ../helpers { mug, mug_show, open_show }
import ../rules/money { Money }
import ../rules/show { Content, Flash, Show }

with test_tabs

// A price on a chart, and the box of its stretch of minutes.
data Seen { text: Text, box: BoundingBox, stretch: BoundingBox, is_printed: Bool }

fn read_chart(tab: BrowserTab, product: Str) -> List<Seen> {
  prices = "[aria-label='Lowest prices for {product}'] .price"
  (texts, stretches) = (tab.texts(css("{prices} em")), tab.bounding_boxes(css(prices)))
  boxes = tab.bounding_boxes(css("{prices} em"))
  printed = tab.bounding_boxes(css("{prices} em:not(.left-out)"))
  List.filled_by(boxes.size, at => Seen {
    text: texts[at],
    box: boxes[at],
    stretch: stretches[at],
    is_printed: printed.has(boxes[at]),
  })
}

fn minute_of(tab: BrowserTab, seen: Seen) -> Text {
  ruler = tab.bounding_box(css("#ruler"))
  ((seen.stretch.x - ruler.x) / ruler.width * 90.0).to_fixed(0)
}

fn resize(tab: BrowserTab, width: Int) {
  tab.resize(width, 900)
  wait(100ms)
}

fn flash(cents: Int) -> Content { :flash(Flash { product: mug.id, price: Money.units(cents) }) }

test "the night's lowest isn't covered by the next minute's price" {
  tab = open_tab("/")
  tab.click("Welcome coupon, 20:02–20:07")
  tab.type("Valid for", "27")
  tab.click("Save")
  expect tab.texts(css(".tally span")) == ["4 prices below cost", "3 false claims"]
  for width in [1000, 1280, 1400, 1920] {
    resize(tab, width)
    printed = read_chart(tab, "Headphones").filter(it => it.is_printed)
    lowest = printed.first_where(it => it.text == "$71.40") else panic("it's printed")
    expect minute_of(tab, lowest) == "32"
    expect printed.filter(it => it.box.overlaps(lowest.box)).map(it => it.text) == ["$71.40"]
  }
}

test "of two equal prices that would overlap, only the earlier is printed" {
  tab = open_show(Show { ..mug_show([(10, 11, flash(1555)), (12, 13, flash(1555))]), length: 90 })
  resize(tab, 1400)
  printed = read_chart(tab, "Mug").filter(it => it.is_printed and it.text == "$15.55")
  expect printed.map(it => minute_of(tab, it)) == ["10"]
}
