// A slow model of the sale, which the rules and the page are compared with. It's written from the
// brief and shares no code with them. It tries every number of items, every set of coupons and
// every minute of claiming, and counts in plain cents.
import ./coupon { Coupon }
import ./show { Clip, Product, Show }

pub fn is_during(clip: Clip, now: Int) -> Bool { now >= clip.span.start and now < clip.span.end }

// A coupon in a viewer's wallet, and the last minute at which she could have claimed it.
pub data Held { coupon: Coupon, claimed: Int }

pub fn wallet(plan: Show, joined: Int, now: Int) -> List<Held> {
  var held = List<Held>()
  for clip in plan.clips {
    :coupon(coupon) = clip.content else continue
    for claimed in reverse joined..now + 1 {
      if is_during(clip, claimed) and now - claimed < coupon.valid_for {
        held.push(Held { coupon, claimed })
        break
      }
    }
  }

  held
}

// The price before coupons, or none if the product isn't on sale.
fn shelf_price(plan: Show, product: Product, now: Int) -> Int? {
  var is_listed = false, cents = product.list_price.units
  for clip in plan.clips {
    match clip.content {
      :segment(segment) if segment.product == product.id => if is_during(clip, now)
          or (segment.stays_listed and now >= clip.span.end) {
        is_listed = true
      }
      :flash(flash) if flash.product == product.id and is_during(clip, now) =>
        cents = min(cents, flash.price.units)
      else => {}
    }
  }

  if is_listed { cents } else { none }
}

// Each of `savings` is a coupon and the cents that it took off, in the order of the receipt.
pub data Order { now: Int, items: Int, shelf: Int, savings: List<(Held, Int)>, paid: Int }

// A share that isn't a whole number of cents goes up to the next.
pub fn share(cents: Int, items: Int) -> Int { cents / items + min(cents % items, 1) }

pub fn Order.price_each(self) -> Int { share(@paid, @items) }

pub fn Order.paid_back(self) -> Int {
  @savings.filter(it => it.0.coupon.is_paid_back).sum(it => it.1)
}

// Returns none if the till refuses these coupons.
fn ring_up(
  plan: Show,
  product: Product,
  now: Int,
  items: Int,
  shelf: Int,
  chosen: [Held],
) -> Order? {
  kinds = chosen.map(held => held.coupon.kind)
  for (a, b) in plan.stacking.clashes {
    if a != b and kinds.has(a) and kinds.has(b) { return none }
  }

  var order = Order { now, items, shelf, savings: [], paid: items * shelf }
  for kind in plan.stacking.sequence {
    if kinds.count(it => it == kind) > 1 { return none }
    held = chosen.first_where(it => it.coupon.kind == kind) else continue
    (coupon, cents) = (held.coupon, order.paid)
    if cents < coupon.min_spend.units or (coupon.product else product.id) != product.id {
      return none
    }

    if shelf < product.list_price.units and not coupon.works_on_flash { return none }
    saved = match coupon.discount {
      :amount(amount) => min(cents, amount.units)
      :percent(rate, cap) => min(cents * rate / 100, cap?.units else cents)
    }

    order.savings.push((held, saved))
    order.paid -= saved
  }

  order
}

// Whether the till would take one more coupon in its turn, after those of the order that go first.
pub fn would_take(plan: Show, product: Product, order: Order, coupon: Coupon) -> Bool {
  var chosen: List<Held> = [Held { coupon, claimed: order.now }]
  for kind in plan.stacking.sequence {
    if kind == coupon.kind { break }
    chosen.append(order.savings.map(it => it.0).filter(held => held.coupon.kind == kind))
  }

  ring_up(plan, product, order.now, order.items, order.shelf, chosen) is not none
}

// Every order for this many items that the till would take.
fn all_orders(items: Int, plan: Show, product: Product, joined: Int, now: Int) -> List<Order> {
  if now < joined { return [] }
  shelf = shelf_price(plan, product, now) else return []
  coupons = wallet(plan, joined, now)
  var orders = List<Order>()
  for bits in 0..(1 << coupons.size) {
    var chosen = List<Held>()
    for at, held in coupons {
      if (bits >> at) & 1 == 1 { chosen.push(held) }
    }

    if ring_up(plan, product, now, items, shelf, chosen) is some(order) { orders.push(order) }
  }

  orders
}

// All the orders for this many items that tie for the least to pay, and then for the fewest
// coupons.
pub fn orders_of(items: Int, plan: Show, product: Product, joined: Int, now: Int) -> List<Order> {
  orders = all_orders(items, plan, product, joined, now)
  best = orders.map(order => (order.paid, order.savings.size)).min()
  orders.filter(order => some((order.paid, order.savings.size)) == best)
}

// One order for each number of items that she can buy.
fn choices(plan: Show, product: Product, joined: Int, now: Int) -> List<Order> {
  var found = List<Order>()
  for items in 1..=product.limit {
    if orders_of(items, plan, product, joined, now).first() is some(order) { found.push(order) }
  }

  found
}

// All the orders that tie for the lowest price each, and then for the fewest items.
pub fn best_orders(plan: Show, product: Product, joined: Int, now: Int) -> List<Order> {
  ranks = choices(plan, product, joined, now).map(order => (order.price_each(), order.items))
  (_, items) = ranks.min() else return []
  orders_of(items, plan, product, joined, now)
}

pub fn price(plan: Show, product: Product, joined: Int, now: Int) -> Int? {
  best_orders(plan, product, joined, now).first()?.price_each()
}

// The number of items in her cheapest order.
pub fn best_items(plan: Show, product: Product, joined: Int, now: Int) -> Int {
  best_orders(plan, product, joined, now).first()?.items else panic("it's on sale")
}

// The name and cost of each gift that comes with an order.
pub fn gifts(plan: Show, product: Product, now: Int) -> List<(Text, Int)> {
  var found = List<(Text, Int)>()
  for clip in plan.clips {
    if clip.content is :gift(gift) and gift.product == product.id and is_during(clip, now) {
      found.push((gift.name, gift.cost.units))
    }
  }

  found
}

pub fn cost(plan: Show, product: Product, items: Int, now: Int) -> Int {
  items * product.cost.units + gifts(plan, product, now).sum(gift => gift.1)
}

pub fn is_claimed(plan: Show, product: Product, now: Int) -> Bool {
  plan.clips.any(clip => {
    clip.content is :boast(boast) and boast.product == product.id and is_during(clip, now)
  })
}

// A flash clip that does nothing, with its product and its price.
pub data Idle { clip: Clip, product: Product, cents: Int }

pub fn idle_flashes(plan: Show) -> List<Idle> {
  var found = List<Idle>()
  for clip in plan.clips {
    :flash(flash) = clip.content else continue
    for product in plan.products {
      if product.id == flash.product and not (flash.price.units < product.list_price.units) {
        found.push(Idle { clip, product, cents: flash.price.units })
      }
    }
  }

  found
}

pub data Stretch<T> { start: Int, end: Int, value: T }

// Joins neighboring minutes that have the same value.
pub fn stretches<T: Equal + Copy>(values: [T?]) -> List<Stretch<T>> {
  var found = List<Stretch<T>>()
  for now, entry in values {
    value = entry else continue
    if now > 0 and values[now - 1] == entry {
      found[found.size - 1].end += 1
    } else {
      found.push(Stretch { start: now, end: now + 1, value })
    }
  }

  found
}

pub data Sale { items: Int, paid: Int, paid_back: Int, cost: Int }

pub fn Sale.kept(self) -> Int { @paid + @paid_back - @cost }

// Of all the orders in a minute, the one that leaves the least, then has the fewest items, and then
// has the lowest total.
pub fn worst_sale(plan: Show, product: Product, now: Int) -> Sale? {
  var sales = List<Sale>()
  for items in 1..=product.limit {
    cents = cost(plan, product, items, now)
    for order in all_orders(items, plan, product, 0, now) {
      sales.push(Sale { items, paid: order.paid, paid_back: order.paid_back(), cost: cents })
    }
  }

  sales.min_by(sale => (sale.kept(), sale.items, sale.paid))
}

// All the orders that make a loss in its first minute, with the fewest coupons.
pub fn losing_orders(plan: Show, product: Product, loss: Stretch<Sale>) -> List<Order> {
  sale = loss.value
  orders = all_orders(sale.items, plan, product, 0, loss.start)
    .filter(order => order.paid == sale.paid and order.paid_back() == sale.paid_back)
  fewest = orders.map(order => order.savings.size).min()
  orders.filter(order => order.savings.size == fewest)
}

// All that there is to know of one product's night.
pub data Night {
  product: Product,
  // The cheapest order's price and cost in each minute, both for each item.
  prices: List<Int?>,
  costs: List<Int?>,
  // Each of these two is an amount, and the first minute of it.
  lowest: (Int, Int)?,
  worst: (Int, Int)?,
  losses: List<Stretch<Sale>>,
  // The value is the price, and is none if the product isn't on sale.
  false_claims: List<Stretch<Int?>>,
  true_claims: List<Stretch<Int>>,
}

pub fn night(plan: Show, product: Product) -> Night {
  bests = List.filled_by(plan.length, now => best_orders(plan, product, 0, now).first())
  prices = bests.map(best => best?.price_each())
  minutes = List.filled_by(plan.length, now => now)
  lowest = minutes.filter_map(now => prices[now].map(cents => (cents, now))).min()
  sales = minutes.map(now => worst_sale(plan, product, now))
  margins = minutes.filter_map(now => sales[now].map(sale => (sale.kept(), now)))

  var losses = List<Sale?>(), false_claims = List<Int??>(), true_claims = List<Int?>()
  for now, entry in prices {
    losses.push(if sales[now] is some(sale) and sale.kept() < 0 { sale } else { none })
    is_said = is_claimed(plan, product, now)
    is_true = entry is not none and entry == lowest?.0
    false_claims.push(if is_said and not is_true { some(entry) } else { none })
    true_claims.push(if is_said and is_true { entry } else { none })
  }

  Night {
    product,
    prices,
    costs: bests.map(
      best => best.map(it => share(cost(plan, product, it.items, it.now), it.items))
    ),
    lowest,
    worst: margins.min(),
    losses: stretches(losses),
    false_claims: stretches(false_claims),
    true_claims: stretches(true_claims),
  }
}

// The most that a newcomer pays while a claim holds, and when, unless none pays over its price.
pub fn warning(plan: Show, product: Product, held: Stretch<Int>) -> (Int, Int)? {
  var most = held.value, found: (Int, Int)? = none
  for now in held.start..held.end {
    hers = price(plan, product, now, now) else panic("it's on sale")
    if hers > most { (most, found) = (hers, (hers, now)) }
  }

  found
}
