// Compares the search and the audit with a slow model on random shows. The model is written from
// the brief and shares no code with them. It tries every number of items, every set of coupons and
// every minute of claiming, and counts in plain cents.
import random
import ./audit { audit }
import ./checkout { Purchase, best_purchase, best_purchase_of }
import ./coupon { Coupon }
import ./money { Money }
import ./random_shows { bulk_show, random_show, with_ticks }
import ./show { Clip, Product, Show }

pub fn is_during(clip: Clip, now: Int) -> Bool { now >= clip.span.start and now < clip.span.end }

// A coupon in a viewer's wallet, and the last minute at which she could have claimed it.
pub data Held { coupon: Coupon, claimed: Int }

pub fn wallet(plan: Show, joined: Int, now: Int) -> List<Held> {
  var held = List<Held>()
  for clip in plan.clips {
    :coupon(coupon) = clip.content else continue
    for claimed in reverse joined..now + 1 {
      if is_during(clip, claimed) and now - claimed < coupon.valid_for {
        held.push(Held { coupon, claimed })
        break
      }
    }
  }

  held
}

// The price before coupons, or none if the product isn't on sale.
fn shelf_price(plan: Show, product: Product, now: Int) -> Int? {
  var is_listed = false, cents = product.list_price.units
  for clip in plan.clips {
    match clip.content {
      :segment(segment) if segment.product == product.id => if is_during(clip, now)
          or (segment.stays_listed and now >= clip.span.end) {
        is_listed = true
      }
      :flash(flash) if flash.product == product.id and is_during(clip, now) =>
        cents = min(cents, flash.price.units)
      else => {}
    }
  }

  if is_listed { cents } else { none }
}

// Each of `savings` is a coupon and the cents that it took off, in the order of the receipt.
pub data Order { now: Int, items: Int, shelf: Int, savings: List<(Held, Int)>, paid: Int }

// A share that isn't a whole number of cents goes up to the next.
pub fn share(cents: Int, items: Int) -> Int { cents / items + min(cents % items, 1) }

pub fn Order.price_each(self) -> Int { share(@paid, @items) }

pub fn Order.paid_back(self) -> Int {
  @savings.filter(it => it.0.coupon.is_paid_back).sum(it => it.1)
}

// Returns none if the till refuses these coupons.
fn ring_up(
  plan: Show,
  product: Product,
  now: Int,
  items: Int,
  shelf: Int,
  chosen: [Held],
) -> Order? {
  kinds = chosen.map(held => held.coupon.kind)
  for (a, b) in plan.stacking.clashes {
    if a != b and kinds.has(a) and kinds.has(b) { return none }
  }

  var order = Order { now, items, shelf, savings: [], paid: items * shelf }
  for kind in plan.stacking.order {
    if kinds.count(it => it == kind) > 1 { return none }
    held = chosen.first_where(it => it.coupon.kind == kind) else continue
    (coupon, cents) = (held.coupon, order.paid)
    if cents < coupon.min_spend.units or (coupon.product else product.id) != product.id {
      return none
    }

    if shelf < product.list_price.units and not coupon.works_on_flash { return none }
    saved = match coupon.discount {
      :amount(amount) => min(cents, amount.units)
      :percent(rate, cap) => min(cents * rate / 100, cap?.units else cents)
    }

    order.savings.push((held, saved))
    order.paid -= saved
  }

  order
}

// Whether the till would take one more coupon in its turn, after those of the order that go first.
pub fn would_take(plan: Show, product: Product, order: Order, coupon: Coupon) -> Bool {
  var chosen: List<Held> = [Held { coupon, claimed: order.now }]
  for kind in plan.stacking.order {
    if kind == coupon.kind { break }
    chosen.append(order.savings.map(it => it.0).filter(held => held.coupon.kind == kind))
  }

  ring_up(plan, product, order.now, order.items, order.shelf, chosen) is not none
}

// Every order for this many items that the till would take.
fn all_orders(items: Int, plan: Show, product: Product, joined: Int, now: Int) -> List<Order> {
  if now < joined { return [] }
  shelf = shelf_price(plan, product, now) else return []
  coupons = wallet(plan, joined, now)
  var orders = List<Order>()
  for bits in 0..(1 << coupons.size) {
    var chosen = List<Held>()
    for at, held in coupons {
      if (bits >> at) & 1 == 1 { chosen.push(held) }
    }

    if ring_up(plan, product, now, items, shelf, chosen) is some(order) { orders.push(order) }
  }

  orders
}

// All the orders for this many items that tie for the least to pay, and then for the fewest
// coupons.
pub fn orders_of(items: Int, plan: Show, product: Product, joined: Int, now: Int) -> List<Order> {
  orders = all_orders(items, plan, product, joined, now)
  best = orders.map(order => (order.paid, order.savings.size)).min()
  orders.filter(order => some((order.paid, order.savings.size)) == best)
}

// One order for each number of items that she can buy.
fn choices(plan: Show, product: Product, joined: Int, now: Int) -> List<Order> {
  var found = List<Order>()
  for items in 1..=product.limit {
    if orders_of(items, plan, product, joined, now).first() is some(order) { found.push(order) }
  }

  found
}

// All the orders that tie for the lowest price each, and then for the fewest items.
pub fn best_orders(plan: Show, product: Product, joined: Int, now: Int) -> List<Order> {
  ranks = choices(plan, product, joined, now).map(order => (order.price_each(), order.items))
  (_, items) = ranks.min() else return []
  orders_of(items, plan, product, joined, now)
}

pub fn price(plan: Show, product: Product, joined: Int, now: Int) -> Int? {
  best_orders(plan, product, joined, now).first()?.price_each()
}

// The number of items in her cheapest order.
pub fn best_items(plan: Show, product: Product, joined: Int, now: Int) -> Int {
  best_orders(plan, product, joined, now).first()?.items else panic("it's on sale")
}

// The name and cost of each gift that comes with an order.
pub fn gifts(plan: Show, product: Product, now: Int) -> List<(Text, Int)> {
  var found = List<(Text, Int)>()
  for clip in plan.clips {
    if clip.content is :gift(gift) and gift.product == product.id and is_during(clip, now) {
      found.push((gift.name, gift.cost.units))
    }
  }

  found
}

pub fn cost(plan: Show, product: Product, items: Int, now: Int) -> Int {
  items * product.cost.units + gifts(plan, product, now).sum(gift => gift.1)
}

pub fn is_claimed(plan: Show, product: Product, now: Int) -> Bool {
  plan.clips.any(clip => {
    clip.content is :boast(boast) and boast.product == product.id and is_during(clip, now)
  })
}

// A flash clip that does nothing, with its product and its price.
pub data Idle { clip: Clip, product: Product, cents: Int }

pub fn idle_flashes(plan: Show) -> List<Idle> {
  var found = List<Idle>()
  for clip in plan.clips {
    :flash(flash) = clip.content else continue
    for product in plan.products {
      if product.id == flash.product and not (flash.price.units < product.list_price.units) {
        found.push(Idle { clip, product, cents: flash.price.units })
      }
    }
  }

  found
}

pub data Stretch<T> { start: Int, end: Int, value: T }

// Joins neighboring minutes that have the same value.
pub fn stretches<T: Equal + Copy>(values: [T?]) -> List<Stretch<T>> {
  var found = List<Stretch<T>>()
  for now, entry in values {
    value = entry else continue
    if now > 0 and values[now - 1] == entry {
      found[found.size - 1].end += 1
    } else {
      found.push(Stretch { start: now, end: now + 1, value })
    }
  }

  found
}

pub data Sale { items: Int, paid: Int, paid_back: Int, cost: Int }

pub fn Sale.kept(self) -> Int { @paid + @paid_back - @cost }

// Of all the orders in a minute, the one that leaves the least, then has the fewest items, and then
// has the lowest total.
fn worst_sale(plan: Show, product: Product, now: Int) -> Sale? {
  var sales = List<Sale>()
  for items in 1..=product.limit {
    cents = cost(plan, product, items, now)
    for order in all_orders(items, plan, product, 0, now) {
      sales.push(Sale { items, paid: order.paid, paid_back: order.paid_back(), cost: cents })
    }
  }

  sales.min_by(sale => (sale.kept(), sale.items, sale.paid))
}

// All the orders that make a loss in its first minute, with the fewest coupons.
pub fn losing_orders(plan: Show, product: Product, loss: Stretch<Sale>) -> List<Order> {
  sale = loss.value
  orders = all_orders(sale.items, plan, product, 0, loss.start)
    .filter(order => order.paid == sale.paid and order.paid_back() == sale.paid_back)
  fewest = orders.map(order => order.savings.size).min()
  orders.filter(order => order.savings.size == fewest)
}

// All that there is to know of one product's night.
pub data Night {
  product: Product,
  // The cheapest order's price and cost in each minute, both for each item.
  prices: List<Int?>,
  costs: List<Int?>,
  // Each of these two is an amount, and the first minute of it.
  lowest: (Int, Int)?,
  worst: (Int, Int)?,
  losses: List<Stretch<Sale>>,
  // The value is the price, and is none if the product isn't on sale.
  false_claims: List<Stretch<Int?>>,
  true_claims: List<Stretch<Int>>,
}

pub fn night(plan: Show, product: Product) -> Night {
  bests = List.filled_by(plan.length, now => best_orders(plan, product, 0, now).first())
  prices = bests.map(best => best?.price_each())
  minutes = List.filled_by(plan.length, now => now)
  lowest = minutes.filter_map(now => prices[now].map(cents => (cents, now))).min()
  sales = minutes.map(now => worst_sale(plan, product, now))
  margins = minutes.filter_map(now => sales[now].map(sale => (sale.kept(), now)))

  var losses = List<Sale?>(), false_claims = List<Int??>(), true_claims = List<Int?>()
  for now, entry in prices {
    losses.push(if sales[now] is some(sale) and sale.kept() < 0 { sale } else { none })
    is_said = is_claimed(plan, product, now)
    is_true = entry is not none and entry == lowest?.0
    false_claims.push(if is_said and not is_true { some(entry) } else { none })
    true_claims.push(if is_said and is_true { entry } else { none })
  }

  Night {
    product,
    prices,
    costs: bests.map(
      best => best.map(it => share(cost(plan, product, it.items, it.now), it.items))
    ),
    lowest,
    worst: margins.min(),
    losses: stretches(losses),
    false_claims: stretches(false_claims),
    true_claims: stretches(true_claims),
  }
}

// The most that a newcomer pays while a claim holds, and when, unless none pays over its price.
pub fn warning(plan: Show, product: Product, held: Stretch<Int>) -> (Int, Int)? {
  var most = held.value, found: (Int, Int)? = none
  for now in held.start..held.end {
    hers = price(plan, product, now, now) else panic("it's on sale")
    if hers > most { (most, found) = (hers, (hers, now)) }
  }

  found
}

test "every viewer's best price agrees with the model" (seed: u64) {
  plan = random_show(seed)
  for product in plan.products {
    for joined in 0..plan.length by plan.length / 4 {
      for now in 0..plan.length {
        expect best_purchase(plan, product, joined, now)?.paid().units
          == price(plan, product, joined, now)
      }
    }
  }
}

test "her cheapest order, and her order for any number, agree with the model" (seed: u64) {
  set_time_limit(120s)
  plan = bulk_show(seed)
  var rng = random.stream(seed, 4)
  for product in plan.products {
    for now in 0..plan.length by 1 + plan.length / 30 {
      (joined, wanted) = (rng.below(now + 2) * rng.below(2), 1 + rng.below(10))
      expect best_purchase(plan, product, joined, now)
          .map(it => (Int(it.quantity), it.paid().units))
        == best_orders(plan, product, joined, now).first().map(it => (it.items, it.paid))

      items = min(wanted, product.limit)
      hers = best_purchase_of(wanted, plan, product, joined, now)
      expect hers.map(it => (Int(it.quantity), it.paid().units, it.price_each().units))
        == orders_of(items, plan, product, joined, now)
          .first()
          .map(it => (items, it.paid, it.price_each()))
    }
  }
}

fn expect_audits(plan: Show) {
  for product in plan.products {
    (checked, expected) = (audit(plan, product), night(plan, product))
    expect checked.prices.map(entry => entry?.units) == expected.prices
    expect checked.costs.map(entry => entry?.units) == expected.costs
    expect checked.lowest.map(it => (it.price_each().units, Int(it.bought_at))) == expected.lowest
    expect checked.losses.map(it => (Int(it.span.start), Int(it.span.end), it.amount().units))
      == expected.losses.map(it => (it.start, it.end, -it.value.kept()))

    var false_claims = List<Stretch<Int?>>(), true_claims = List<(Int, Int)>()
    for run in checked.verdicts {
      (start, end) = (Int(run.span.start), Int(run.span.end))
      match run.value {
        :holds => true_claims.push((start, end))
        :beaten(best) => false_claims.push(Stretch { start, end, value: some(best.units) })
        :not_on_sale => false_claims.push(Stretch { start, end, value: none })
      }
    }

    expect false_claims == expected.false_claims
    expect true_claims == expected.true_claims.map(it => (it.start, it.end))
    expect checked.true_claims.map(
      it => it.warning.map(late => (late.price_each().units, Int(late.bought_at)))
    ) == expected.true_claims.map(it => warning(plan, product, it))
  }
}

test "the audit agrees with the model in every minute" (seed: u64) {
  set_time_limit(120s)
  expect_audits(random_show(seed))
  expect_audits(bulk_show(seed))
  expect_audits(with_ticks(bulk_show(seed), seed))
}

test "the worst margin, and each loss's order, agree with the model" (seed: u64) {
  set_time_limit(120s)
  for plan in [random_show(seed), bulk_show(seed)].flat_map(it => [it, with_ticks(it, seed)]) {
    for product in plan.products {
      (checked, expected) = (audit(plan, product), night(plan, product))
      expect checked.worst.map(it => (it.amount.units, Int(it.purchase.bought_at)))
        == expected.worst
      expect checked.losses.map(loss => {
        (items, paid) = (loss.purchase.quantity, loss.purchase.paid().units)
        Stretch {
          start: loss.span.start,
          end: loss.span.end,
          value: Sale {
            items,
            paid,
            paid_back: loss.purchase.paid_back().units,
            cost: loss.cost.units,
          },
        }
      }) == expected.losses
    }
  }
}

// A page takes a second or two to open, so most of its comparisons use just the first few seeds.
const plain_seeds = 60
const bulk_seeds = 50
const unticked_shows = plain_seeds + bulk_seeds
pub const page_shows = unticked_shows + 30

// The first of these have every limit at 1, and only the last have coupons that are paid back.
pub fn page_show(at: Int) -> Show {
  if at >= unticked_shows { return with_ticks(bulk_show(u64(at)), u64(at)) }
  if at < plain_seeds { random_show(u64(at)) } else { bulk_show(u64(at)) }
}

// The comparisons would all pass on shows in which nothing happens.
test "the random shows have every sort of finding" {
  set_time_limit(120s)
  var seen = Map<Text, Int>()
  for seed in 0..plain_seeds {
    plan = random_show(u64(seed))
    for product in plan.products {
      found = night(plan, product)
      warnings = found.true_claims.map(held => warning(plan, product, held))
      margins = List.filled_by(plan.length, now => worst_sale(plan, product, now)?.kept())
      best = best_orders(plan, product, 0, found.lowest?.1 else 0)
      for (sort, is_there) in [
        ("never on sale", found.lowest is none),
        ("a price equals its cost", margins.has(0)),
        ("worst isn't cheapest", found.worst?.1 != found.lowest?.1),
        ("losses touch", found.losses.any(a => found.losses.any(b => a.end == b.start))),
        ("claim is beaten", found.false_claims.any(it => it.value is not none)),
        ("claim while not on sale", found.false_claims.any(it => it.value is none)),
        ("claim with a warning", warnings.any(it => it is not none)),
        ("claim with no warning", warnings.any(it => it is none)),
        ("a flash does nothing", idle_flashes(plan).any(it => it.product == product)),
        ("three coupons stack", best.any(order => order.savings.size >= 3)),
      ] {
        seen.get_or_insert(sort, 0) += if is_there { 1 } else { 0 }
      }
    }
  }

  for sort, count in seen { expect (sort, min(count, 5)) == (sort, 5) }
}

test "the shows with limits have every way in which an order's size can matter" {
  set_time_limit(120s)
  var seen = Map<Text, Int>()
  for at in plain_seeds..unticked_shows {
    plan = page_show(at)
    for product in plan.products {
      found = night(plan, product)
      lowest = found.lowest.map(it => best_items(plan, product, 0, it.1)) else 1
      losing = found.losses.map(it => (it.value.items, best_items(plan, product, 0, it.start)))
      warnings = found.true_claims.filter_map(held => warning(plan, product, held))
      for (sort, is_there) in [
        ("lowest is under the limit", 1 < lowest < product.limit),
        ("lowest is at the limit", 1 < lowest == product.limit),
        ("a loss has more than the cheapest", losing.any(it => it.0 > it.1)),
        ("a loss has fewer than the cheapest", losing.any(it => it.0 < it.1)),
        ("several beat a claim", lowest > 1 and found.false_claims.any(it => it.value is not none)),
        ("a newcomer buys several", warnings.any(it => best_items(plan, product, it.1, it.1) > 1)),
      ] {
        seen.get_or_insert(sort, 0) += if is_there { 1 } else { 0 }
      }
    }
  }

  for sort, count in seen { expect (sort, min(count, 5)) == (sort, 5) }
}

test "the shows with ticks have every way in which paying back can matter" {
  set_time_limit(120s)
  var seen = Map<Text, Int>()
  for at in unticked_shows..page_shows {
    plan = page_show(at)
    for product in plan.products {
      found = night(plan, product)
      is_dearer = found.losses.any(loss => {
        orders_of(loss.value.items, plan, product, 0, loss.start)[0].paid < loss.value.paid
      })

      unticked = night(bulk_show(u64(at)), product)
      for (sort, is_there) in [
        ("a loss has something paid back", found.losses.any(it => it.value.paid_back > 0)),
        ("a loss is dearer than her order for that number", is_dearer),
        ("no loss is left", found.losses.is_empty() and not unticked.losses.is_empty()),
      ] {
        seen.get_or_insert(sort, 0) += if is_there { 1 } else { 0 }
      }
    }
  }

  for sort, count in seen { expect (sort, min(count, 5)) == (sort, 5) }
}

// Which coupons an order spends, and when each is claimed.
fn steps_of(order: Purchase?) -> (Int, Int, Money, List<(Int, Int)>)? {
  it = try order
  (
    it.bought_at,
    it.quantity,
    it.paid(),
    it.lines.map(line => (line.step.drop.id, Int(line.claimed_at))),
  )
}

test "ticks change no price, no verdict, and none of the steps that back them up" (seed: u64) {
  plain = bulk_show(seed)
  ticked = with_ticks(plain, seed)
  for product in plain.products {
    (was, now) = (audit(plain, product), audit(ticked, product))
    expect (now.prices, now.costs, now.verdicts) == (was.prices, was.costs, was.verdicts)
    expect steps_of(now.lowest) == steps_of(was.lowest)
    expect now.true_claims.map(it => (steps_of(it.best), steps_of(it.warning)))
      == was.true_claims.map(it => (steps_of(it.best), steps_of(it.warning)))
  }
}
