import random
import test_tabs { BoundingBox, BrowserTab, css, open_tab, wait }
import ../helpers { mug, mug_show, open_show, save_form }
import ../rules/money { Money }
import ../rules/show { Content, Flash, Show }
import ../rules/span { Minute }
import ./measuring { axis_of }

with test_tabs

// A price on a chart, and the box of its stretch of minutes.
data Seen { text: Text, box: BoundingBox, stretch: BoundingBox, is_printed: Bool }

fn read_chart(tab: BrowserTab, product: Str) -> List<Seen> {
  prices = "[aria-label='Lowest prices for {product}'] .price"
  (texts, stretches) = (tab.texts(css("{prices} em")), tab.bounding_boxes(css(prices)))
  boxes = tab.bounding_boxes(css("{prices} em"))
  printed = tab.bounding_boxes(css("{prices} em:not(.left-out)"))
  List.filled_by(boxes.size, at => Seen {
    text: texts[at],
    box: boxes[at],
    stretch: stretches[at],
    is_printed: printed.has(boxes[at]),
  })
}

fn resize(tab: BrowserTab, width: Int) {
  tab.resize(width, 900)
  wait(100ms)
}

fn flash(cents: Int) -> Content { :flash(Flash { product: mug.id, price: Money.units(cents) }) }

test "the night's lowest isn't covered by the next minute's price" {
  tab = open_tab("/")
  save_form(tab, :clip("Welcome coupon, 20:02–20:07"), [:enter("Valid for", "27")])
  expect tab.texts(css(".tally span")) == ["4 prices below cost", "3 false claims"]
  for width in [1000, 1280, 1400, 1920] {
    resize(tab, width)
    printed = read_chart(tab, "Headphones").filter(it => it.is_printed)
    lowest = printed.first_where(it => it.text == "$71.40") else panic("it's printed")
    expect axis_of(tab).minutes(lowest.stretch) == (32.0, 33.0)
    expect printed.filter(it => it.box.overlaps(lowest.box)).map(it => it.text) == ["$71.40"]
  }
}

test "of two equal prices that would overlap, only the earlier is printed" {
  tab = open_show(Show { ..mug_show([(10, 11, flash(1555)), (12, 13, flash(1555))]), length: 90 })
  resize(tab, 1400)
  printed = read_chart(tab, "Mug").filter(it => it.is_printed and it.text == "$15.55")
  expect printed.map(it => axis_of(tab).minutes(it.stretch)) == [(10.0, 11.0)]
}

// Short flashes at a few prices that are drawn near each other, some of them far wider than most.
fn jagged_show(seed: u64) -> Show {
  var rng = random.new(seed), flashes = List<(Minute, Minute, Content)>()
  (length, scale) = ([20, 90, 360][rng.below(3)], [1, 1, 40_001][rng.below(3)])
  for _ in 0..length / 3 {
    start = rng.below(length)
    cents = [1300, 1311, 1375, 1500, 1555, 1901][rng.below(6)] * scale
    flashes.push((start, min(length, start + [1, 1, 2, 7][rng.below(4)]), flash(cents)))
  }

  var plan = Show { ..mug_show(flashes), length }
  (plan.products[0].list_price, plan.products[0].cost) = (mug.list_price * scale, mug.cost * scale)
  plan
}

fn Seen.amount(self) -> Money {
  Money.read(@text.replace("$", "").replace(",", "")) else panic("it's a price")
}

fn expect_readable(tab: BrowserTab) {
  prices = read_chart(tab, "Mug")
  lowest = prices.min_by(it => it.amount()) else panic("it's on sale")
  expect lowest.is_printed
  with_room = prices.filter(it => it.stretch.width >= 40.0 or it.text == lowest.text)
  printed = with_room.filter(it => it.is_printed)
  for seen in with_room {
    in_the_way = printed.filter(it => it != seen and it.box.overlaps(seen.box))
    if seen.is_printed {
      expect in_the_way.map(it => it.text) == []
    } else {
      expect in_the_way.any(it => {
        it.amount() < seen.amount() or (it.text == seen.text and it.stretch.x < seen.stretch.x)
      })
    }
  }

  expect prices.count(it => it.is_printed) == printed.size
}

test "no price overlaps another, and one that has room gives way only to a cheaper or earlier one" {
  set_time_limit(120s)
  tab = open_show(jagged_show(u64(each(0..12))))
  expect_readable(tab)
  for width in [390, 1000, 1920] {
    resize(tab, width)
    expect_readable(tab)
  }

  // An edit can move the prices up and down, and leave them all as they are.
  save_form(tab, :product("Mug"), [:enter("Cost to you", "0")])
  expect_readable(tab)
}
