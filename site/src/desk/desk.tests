// Reads the desk back on random shows, and compares it with the slow model.
import test_tabs { BrowserTab, css }
import ../helpers { copy_findings, open_show }
import ../page_shows { page_show, page_show_count }
import ../rules/model { Night, Order }
import ../rules/money as amounts { Price }
import ../rules/random_shows { bulk_show, random_show }
import ../rules/show { Boast, Clip, Content, Product, Show }
import ../rules/span { Span }
import ../wording { money, orders_note, price_each, time }

with test_tabs

// A finding. Its steps have to lead to one of `orders`, which all tie, if it has any.
data Card { product: Product, start: Int, end: Int, text: Text, orders: List<Order> }

fn lowest_orders(plan: Show, night: Night) -> List<Order> {
  (_, now) = night.lowest else return []
  model.best_orders(plan, night.product, 0, now)
}

fn losses(plan: Show, night: Night) -> List<Card> {
  night.losses.map(loss => {
    (items, paid, cost) = (loss.value.items, loss.value.paid, loss.value.cost)
    gifts = if model.gifts(plan, night.product, loss.start).is_empty() { "" } else { " with gifts" }
    (sell, costs) = if items == 1 { ("It sells", "costs") } else { ("{items} sell", "cost") }
    back = loss.value.paid_back
    plus: Text = if back == 0 { "" } else { " plus {money(plan, back)} paid back" }
    text = "{sell} for {money(plan, paid)}{plus} and {costs} {money(plan, cost)}{gifts}, "
      + "so you lose {money(plan, cost - paid - back)} an order."
    orders = model.losing_orders(plan, night.product, loss)
    Card { product: night.product, start: loss.start, end: loss.end, text, orders }
  })
}

fn false_claims(plan: Show, night: Night) -> List<Card> {
  night.false_claims.map(said => {
    text: Text = if said.value is some(price) and night.lowest is some((lowest, at)) {
      items = model.best_items(plan, night.product, 0, at)
      "The host calls {money(plan, price)} tonight's lowest, "
        + "but a viewer can pay {price_each(plan, lowest, items)} at {time(plan, at)}."
    } else {
      "The host calls it tonight's lowest, but it isn't on sale."
    }

    Card {
      product: night.product,
      start: said.start,
      end: said.end,
      text,
      orders: lowest_orders(plan, night),
    }
  })
}

fn idle_flashes(plan: Show) -> List<Card> {
  model.idle_flashes(plan).map(idle => {
    (product, span) = (idle.product, idle.clip.span)
    text = "The flash price of {money(plan, idle.cents)} isn't under the list price of "
      + "{money(plan, product.list_price.units)}, so it does nothing."
    Card { product, start: span.start, end: span.end, text, orders: [] }
  })
}

fn true_claims(plan: Show, night: Night) -> List<Card> {
  night.true_claims.map(held => {
    orders = model.best_orders(plan, night.product, 0, held.start)
    var text = "Nobody pays less than {price_each(plan, held.value, orders[0].items)} tonight."
    if model.warning(plan, night.product, held) is some((price, at)) {
      hers = price_each(plan, price, model.best_items(plan, night.product, at, at))
      text.add(" A viewer who only joins at {time(plan, at)} pays {hers}.")
    }

    Card { product: night.product, start: held.start, end: held.end, text, orders }
  })
}

fn in_show_order(plan: Show, describe: fn(Show, Night) -> List<Card>) -> List<Card> {
  plan.products
    .flat_map(product => describe(plan, model.night(plan, product)))
    .sorted_by(card => card.start)
}

fn times(plan: Show, card: Card) -> Text { "{time(plan, card.start)}–{time(plan, card.end)}" }

// Where orders tie, the page may give any of them. With no order there are no steps.
fn expect_route(plan: Show, orders: [Order], shown: List<Text>) {
  routes = orders.map(order => wording.route(plan, order))
  expect shown == (routes.first_where(route => route == shown) else routes.first() else [])
}

// Presses the "Show on phone" that's in `place`. The phone has to show the very order of the steps.
fn expect_replay(tab: BrowserTab, place: Str, plan: Show, product: Product, orders: [Order]) {
  steps = tab.texts(css("{place} .route li"))
  order =
    orders.first_where(it => wording.route(plan, it) == steps) else panic("they're an order's")
  tab.click(css("{place} .replay"))
  expect tab.texts(css(".receipt li")) == wording.receipt(plan, product, order)
  expect tab.texts(css(".backstage dt, .backstage dd")) == wording.backstage(plan, product, order)
  hers = model.orders_of(order.items, plan, product, wording.join_by(order), order.now)
  if hers == [order] { expect tab.count(css(".replay-note")) == 0 }
  if not hers.has(order) { expect tab.count(css(".replay-note")) == 1 }
  expect tab.texts(css(".how-many option:checked"))
    == ["{order.items}"].filter(_ => product.limit > 1)
  expect tab.texts(css(".joined b")).map(joined => "Join by {joined}") == steps[..1]
  expect tab.texts(css(".clock")) == [time(plan, order.now)]
}

test "each claim that holds gives the most that a newcomer pays during it" (
  seed: u64,
  has_limits: Bool,
) {
  set_time_limit(120s)

  // The host claims all night, so the claim holds in each stretch that has the lowest price.
  var plan = if has_limits { bulk_show(seed) } else { random_show(seed) }
  all_night = Span { start: 0, end: plan.length }
  for product in plan.products {
    content: Content = :boast(Boast { product: product.id })
    plan.clips.push(Clip { id: 100 + product.id, span: all_night, content })
  }

  expect open_show(plan).texts(css(".topic-true_claim .finding p"))
    == in_show_order(plan, true_claims).map(card => card.text)
}

test "the findings, their steps, their counts and their copy agree with the model" {
  set_time_limit(120s)
  plan = page_show(each(0..page_show_count))
  tab = open_show(plan)
  topics = [
    ("loss", in_show_order(plan, losses)),
    ("false_claim", in_show_order(plan, false_claims)),
    ("idle_flash", idle_flashes(plan).sorted_by(card => card.start)),
    ("true_claim", in_show_order(plan, true_claims)),
  ]
  expect tab.texts(css(".tally span")) == [
    "{topics[0].1.size.with_noun("price", "prices")} below cost",
    topics[1].1.size.with_noun("false claim", "false claims"),
  ]
  expect tab.texts(css(".tally .clear"))
    == tab.texts(css(".tally span")).filter(it => it.starts_with("0 "))

  has_ticks = plan.drops().any(drop => drop.coupon.is_paid_back)
  var copy_lines = List<Text>()
  for (topic, cards) in topics {
    expect tab.texts(css(".topic-{topic} h3"))
      == cards.map(card => "{card.product.emoji} {card.product.name} {times(plan, card)}")
    expect tab.texts(css(".topic-{topic} .finding p")) == cards.map(card => card.text)
    is_all_clear = cards.is_empty() and topic is "loss" | "false_claim"
    expect tab.count(css(".topic-{topic} .all-clear")) == if is_all_clear { 1 } else { 0 }
    for at, card in cards {
      place = ".topic-{topic} .finding:nth-child({at + 1})"
      steps = tab.texts(css("{place} .route li"))
      expect_route(plan, card.orders, steps)
      copy_lines.push("- {card.product.name}, {times(plan, card)}. {card.text}")
      if not steps.is_empty() { copy_lines.push("  {steps.join(" > ")}") }
      is_played = at == cards.size - 1 or (topic == "loss" and has_ticks)
      if is_played and not card.orders.is_empty() {
        expect_replay(tab, place, plan, card.product, card.orders)
      }
    }
  }

  copied = copy_findings(tab)
  expect copied.filter(line => line.starts_with("- ") or line.starts_with("  ")) == copy_lines
}

// Whether three at once ever cost less each than one does, by more than the cent that each of four
// coupons can round away. The model sells them as one item at three times the price.
fn is_cheaper_in_bulk(plan: Show) -> Bool {
  var bulk = copy plan
  for edit product in bulk.products { product.list_price *= 3 }
  for edit clip in bulk.clips {
    if edit clip.content is :flash(flash) { flash.price *= 3 }
  }

  for at, product in plan.products {
    for now in 0..plan.length {
      one = model.price(plan, product, 0, now) else continue
      three = model.price(bulk, bulk.products[at], 0, now) else panic("it's on sale")
      if three < 3 * (one - 4) { return true }
    }
  }

  false
}

test "the findings begin with the note just if some coupon has a minimum spend" {
  set_time_limit(120s)
  seed = each(0..8)
  min_spend: Price = each(0, 0.01, 150)

  // Nearly every random show has several, so here it's on one coupon at most.
  var plan = random_show(u64(seed))
  chosen = plan.drops()[seed % plan.drops().size].id
  for edit clip in plan.clips {
    if edit clip.content is :coupon(coupon) {
      coupon.min_spend = if clip.id == chosen { min_spend } else { 0 }
    }
  }

  tab = open_show(plan)
  copied = copy_findings(tab)

  // The host is never left to trust prices that a bigger order would beat.
  if is_cheaper_in_bulk(plan) { expect copied.has(orders_note) }

  note = [orders_note].filter(_ => min_spend > 0)
  expect tab.texts(css("#desk-panel > :not(.topic, .topic ~ *)")) == note
  expect copied[..note.size + 3] == [plan.title] + note + ["", "Prices below cost"]
}

test "the Products tab agrees with the model" {
  set_time_limit(120s)
  plan = page_show(each(0..page_show_count))
  tab = open_show(plan)
  tab.click("Products")
  expect tab.texts(css("tbody .link")) == plan.products.map(it => "{it.emoji} {it.name}")
  for at, product in plan.products {
    (night, row) = (model.night(plan, product), "tbody tr:nth-child({at + 1})")
    worst = night.worst.map(((kept, now)) => "{money(plan, kept)} at {time(plan, now)}") else "–"
    expect tab.texts(css("{row} .amount")) == [
      money(plan, product.list_price.units),
      money(plan, product.cost.units),
      wording.lowest(plan, night) else "–",
      worst,
    ]
    expect tab.texts(css("{row} .negative")) == [worst].filter(_ => not night.losses.is_empty())
    expect tab.texts(css("{row} .limit")) == ["{product.limit}"]
    orders = lowest_orders(plan, night)
    expect_route(plan, orders, tab.texts(css("{row} .route li")))
    if at == plan.products.size - 1 and not orders.is_empty() {
      expect_replay(tab, row, plan, product, orders)
    }
  }
}
