import test_tabs { BrowserTab, css, open_tab }
import ../helpers { coupon_drop, mug, mug_show, open_show }
import ../rules/show { Gift }
import ./measuring { axis_of }

with test_tabs

const headphones = "[aria-label='Lowest prices for Headphones']"

// The minutes that an element starts and ends at, and the whole dollars at its top edge. The
// headphones' chart goes from 129.00 down to 71.40.
fn measure(tab: BrowserTab, selector: Str) -> List<F64> {
  plot = tab.bounding_box(css("{headphones} .plot"))
  box = tab.bounding_box(css("{headphones} {selector}"))
  (start, end) = axis_of(tab).minutes(box)
  dollars = 129.0 - (box.y - plot.y) / plot.height * 57.6
  [start, end, dollars.round()]
}

test "each product's chart names its prices, and its lowest" {
  tab = open_tab("/")
  expect tab.texts(css("{headphones} .price"))
    == ["$105.40", "$96.90", "$71.40", "$84", "$124", "$129", "$116.10", "$129"]
  expect tab.texts(css(".chart small"))
    == ["as low as $28.90", "as low as $71.40", "as low as $143.10", "as low as $62.10"]
}

test "prices, costs and losses are drawn at their own minutes and heights" {
  tab = open_tab("/")
  expect measure(tab, ".price.lowest") == [32.0, 40.0, 71.0]
  expect measure(tab, ".loss:has(+ .loss)") == [32.0, 36.0, 78.0]
  expect measure(tab, ".loss + .loss") == [36.0, 40.0, 84.0]
  expect measure(tab, ".loss + .cost") == [20.0, 36.0, 78.0]
  expect measure(tab, ".loss + .cost + .cost") == [36.0, 48.0, 84.0]
  expect measure(tab, ".alarm + .alarm")[..2] == [36.0, 40.0]

  // The red reaches from the cost down to the price.
  (loss, price) = (
    tab.bounding_box(css("{headphones} .loss + .loss")),
    tab.bounding_box(css("{headphones} .lowest")),
  )
  expect (loss.y + loss.height - price.y).abs() < 0.1
}

test "a late viewer's own prices are drawn where they're higher" {
  tab = open_tab("/")
  expect tab.count(css(".plot .hers")) == 0
  tab.type("Viewer joins", "33")
  expect tab.count(css(".plot .hers")) == 2
  expect measure(tab, ".cost + .hers") == [33.0, 42.0, 99.0]
  expect measure(tab, ".hers + .hers") == [42.0, 46.0, 129.0]
}

test "a click on a chart puts that product and minute on the phone" {
  tab = open_tab("/")
  tab.point_at(css("{headphones} .lane"), axis_of(tab).pixels(70.5), 30.0)
  tab.pointer_down()
  tab.pointer_up()
  expect tab.texts(css(".clock")) == ["21:10"] and tab.texts(css(".total b")) == ["$116.10"]
}

test "a minute is shaded when one mug loses money, though the cheapest order doesn't" {
  tab = open_show(
    mug_show(
      [
        (10, 20, :gift(Gift { product: mug.id, name: "Tea", cost: 9 })),
        (0, 3, coupon_drop("Four", :amount(4), min_spend: 40)),
      ],
      limit: 2,
    )
  )
  expect tab.texts(css(".plot .price")) == ["$18"]

  // The chart goes from 20.00 down to 12.00, and two mugs and their gift cost 16.50 each.
  plot = tab.bounding_box(css(".plot"))
  for selector in [".plot .cost + .cost", ".plot .loss"] {
    box = tab.bounding_box(css(selector))
    expect (box.x - plot.x - plot.width / 2.0).abs() < 0.1
      and (box.width - plot.width / 2.0).abs() < 0.1
    expect (box.y - plot.y - plot.height * 3.5 / 8.0).abs() < 0.1 and box.height <= 3.0
  }

  expect tab.count(css(".alarm")) == 1
}

test "a chart is shaded for a cent that's lost on three mugs, and not when they break even" {
  (cents, shaded) = each((2401, 1), (2400, 0))
  coupon = coupon_drop("Bulk", :amount(Money.units(cents)), min_spend: 60)
  tab = open_show(mug_show([(0, 3, coupon)], limit: 3))
  expect tab.texts(css(".plot .price")) == ["$12"]
  expect tab.count(css(".alarm")) == shaded and tab.count(css(".plot .loss")) == shaded
}
