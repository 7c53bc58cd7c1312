// Measures the charts and the marks on the host's claims in random shows, and compares them with
// the slow model.
import test_tabs { BoundingBox, BrowserTab, css }
import ../helpers { open_show }
import ../page_shows { page_show, page_show_count }
import ../rules/model { Night, Stretch, stretches }
import ../rules/show { Show }
import ../wording { short_money }
import ./measuring { axis_of }

with test_tabs

fn boxes(tab: BrowserTab, selector: Str) -> List<BoundingBox> {
  if tab.count(css(selector)) == 0 { [] } else { tab.bounding_boxes(css(selector)) }
}

// Each box has to start and end at the minutes of its span.
fn expect_spans(tab: BrowserTab, plan: Show, selector: Str, spans: [(Int, Int)]) {
  axis = axis_of(tab, length: plan.length)
  expect boxes(tab, selector).map(box => axis.minutes(box))
    == spans.map(((start, end)) => (F64(start), F64(end)))
}

// A product's chart, and the cents at its top and bottom.
data Chart { selector: Text, high: Int, low: Int }

// Each level has to cover its own minutes, with its top edge at its amount.
fn expect_levels(tab: BrowserTab, plan: Show, chart: Chart, class: Str, levels: [Stretch<Int>]) {
  selector = "{chart.selector} .plot {class}"
  expect_spans(tab, plan, selector, levels.map(level => (level.start, level.end)))
  plot = tab.bounding_box(css("{chart.selector} .plot"))
  for at, box in boxes(tab, selector) {
    share = F64(chart.high - levels[at].value) / F64(chart.high - chart.low)
    expect (box.y - plot.y - share * plot.height).abs() < 0.1
  }
}

fn expect_chart(tab: BrowserTab, plan: Show, night: Night, joined: Int) {
  product = night.product
  costs = night.costs
  amounts =
    (costs + night.prices).filter_map(it => it) + [product.list_price.units, product.cost.units]
  chart = Chart {
    selector: "[aria-label='Lowest prices for {product.name}']",
    high: amounts.max() else panic("there are some"),
    low: amounts.min() else panic("there are some"),
  }

  prices = stretches(night.prices)
  expect tab.texts(css("{chart.selector} small"))
    == [wording.lowest(plan, night).map(it => "as low as {it}") else "never on sale"]
  expect tab.texts(css("{chart.selector} .price")) == prices.map(it => short_money(plan, it.value))
  expect_levels(tab, plan, chart, ".price", prices)
  expect_levels(tab, plan, chart, ".lowest", prices.filter(it => it.value == night.lowest?.0))
  expect_levels(tab, plan, chart, ".cost", stretches(costs))

  // The red hangs from the cost, in a piece for each cost and price that a loss's minutes have.
  reds = stretches(List.filled_by(plan.length, now => {
    if not night.losses.any(it => it.start <= now < it.end) { return none }
    some((try costs[now], try night.prices[now]))
  }))

  expect_levels(tab, plan, chart, ".loss", reds.map(it => Stretch {
    start: it.start,
    end: it.end,
    value: it.value.0,
  }))

  expect_spans(tab, plan, "{chart.selector} .alarm", night.losses.map(it => (it.start, it.end)))

  tab.click("Shop for {product.name}")
  hers = List.filled_by(plan.length, now => {
    price = model.price(plan, product, joined, now)
    if price == night.prices[now] { none } else { price }
  })

  expect_levels(tab, plan, chart, ".hers", stretches(hers))
}

test "each chart, and the false minutes of each claim, are drawn as the model says" {
  set_time_limit(120s)
  plan = page_show(each(0..page_show_count))
  nights = plan.products.map(product => model.night(plan, product))
  joined = plan.length / 2
  tab = open_show(plan)
  tab.type("Viewer joins", "{joined}")
  for night in nights { expect_chart(tab, plan, night, joined) }

  var marks = List<(Int, Int)>()
  for clip in plan.clips {
    :boast(boast) = clip.content else continue
    night = nights.first_where(it => it.product.id == boast.product) else panic("it's in the show")
    for said in night.false_claims {
      (start, end) = (max(said.start, clip.span.start), min(said.end, clip.span.end))
      if start < end { marks.push((start, end)) }
    }
  }

  expect_spans(tab, plan, ".verdict.is-false", marks)
}
