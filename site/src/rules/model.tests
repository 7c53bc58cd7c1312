// Compares the search and the audit with a slow model on small random shows. The model is written
// from the brief and shares no code with them. It tries every set of coupons and every minute of
// claiming, and counts in plain cents.
import random
import ./audit { audit }
import ./checkout { best_purchase }
import ./coupon { Coupon, Discount, Kind }
import ./money { Money, Price }
import ./show { Boast, Clip, Content, Flash, Gift, Product, Segment, Show }
import ./span { Span }
import ./stacking { Stacking }

const length = 12
const lamp = Product { id: 1, name: "Lamp", emoji: "", list_price: 99.99, cost: 55 }

pub fn random_show(seed: u64) -> Show {
  var rng = random.new(seed), order = copy Kind.all, clashes = List<(Kind, Kind)>()
  rng.shuffle(edit order)
  for _ in 0..rng.below(4) { clashes.push((order[rng.below(4)], order[rng.below(4)])) }

  var clips = List<Clip>()
  for id in 0..14 {
    start = rng.below(if id < 2 { 4 } else { length })
    span = Span { start, end: min(length, start + 1 + rng.below(6)) }
    product = if rng.below(5) == 0 { 2 } else { 1 }
    amount = Money.units(rng.below(3000))
    cap: Price? = if rng.below(2) == 0 { none } else { amount }
    content: Content = match id {
      0 | 1 => :segment(Segment { product, stays_listed: rng.below(3) > 0 })
      2 | 3 => :flash(Flash { product, price: amount + 75 })
      4 | 5 => :gift(Gift { product, name: "", cost: amount })
      6 | 7 => :boast(Boast { product })
      else => :coupon(Coupon {
        name: "",
        kind: order[rng.below(4)],
        discount: if rng.below(2) == 0 {
          :amount(amount)
        } else {
          :percent(1 + rng.below(40), cap)
        },
        min_spend: Money.units(rng.below(10_000)),
        valid_for: 1 + rng.below(8),
        product: if rng.below(2) == 0 { none } else { product },
        works_on_flash: rng.below(3) > 0,
      })
    }

    clips.push(Clip { id, span, content })
  }

  Show {
    title: "",
    starts_at: 0,
    length,
    stacking: Stacking { order, clashes },
    products: [lamp],
    clips,
  }
}

fn is_during(clip: Clip, now: Int) -> Bool { now >= clip.span.start and now < clip.span.end }

// Returns none if the till refuses these coupons.
fn model_total(plan: Show, shelf: Int, chosen: [Coupon]) -> Int? {
  for (a, b) in plan.stacking.clashes {
    if a != b and chosen.any(it => it.kind == a) and chosen.any(it => it.kind == b) { return none }
  }

  var cents = shelf
  for kind in plan.stacking.order {
    if chosen.count(it => it.kind == kind) > 1 { return none }
    coupon = chosen.first_where(it => it.kind == kind) else continue
    if cents < coupon.min_spend.units or coupon.product == 2 { return none }
    if shelf < 9999 and not coupon.works_on_flash { return none }
    cents -= match coupon.discount {
      :amount(amount) => min(cents, amount.units)
      :percent(rate, cap) => min(cents * rate / 100, cap?.units else cents)
    }
  }

  cents
}

pub fn model_price(plan: Show, joined: Int, now: Int) -> Int? {
  var is_listed = false, shelf = 9999, wallet = List<Coupon>()
  for clip in plan.clips {
    match clip.content {
      :segment(Segment { product: 1, stays_listed }) => if is_during(clip, now)
          or (stays_listed and now >= clip.span.end) {
        is_listed = true
      }
      :flash(Flash { product: 1, price }) => if is_during(clip, now) {
        shelf = min(shelf, price.units)
      }
      :coupon(coupon) => for claimed in joined..=now {
        if is_during(clip, claimed) and now - claimed < coupon.valid_for {
          wallet.push(coupon)
          break
        }
      }
      else => {}
    }
  }

  if not is_listed or now < joined { return none }
  var totals = List<Int>()
  for bits in 0..(1 << wallet.size) {
    var chosen = List<Coupon>()
    for at, coupon in wallet {
      if (bits >> at) & 1 == 1 { chosen.push(coupon) }
    }

    if model_total(plan, shelf, chosen) is some(cents) { totals.push(cents) }
  }

  totals.min()
}

fn model_cost(plan: Show, now: Int) -> Int {
  var cents = 5500
  for clip in plan.clips {
    if clip.content is :gift(Gift { product: 1, cost, .. }) and is_during(clip, now) {
      cents += cost.units
    }
  }

  cents
}

test "every viewer's best price agrees with the model" (seed: u64) {
  plan = random_show(seed)
  for joined in 0..length by 3 {
    for now in 0..length {
      expect best_purchase(plan, lamp, joined, now)?.paid().units == model_price(plan, joined, now)
    }
  }
}

test "the audit agrees with the model in every minute" (seed: u64) {
  plan = random_show(seed)
  checked = audit(plan, lamp)
  prices = List.filled_by(length, now => model_price(plan, 0, now))
  lowest = prices.filter_map(price => price).min()
  expect checked.prices.map(price => price?.units) == prices
  expect checked.lowest?.paid().units == lowest

  for now, price in prices {
    shortfall = price.map(cents => model_cost(plan, now) - cents) else 0
    listed = checked.losses.filter(loss => loss.span.has(now)).map(loss => loss.amount().units)
    expect listed == [shortfall].filter(cents => cents > 0)

    is_claimed =
      plan.clips.any(clip => clip.content is :boast(Boast { product: 1 }) and is_during(clip, now))
    rulings = checked.verdicts.filter(run => run.span.has(now)).map(run => run.value is :holds)
    expect rulings == [price is not none and price == lowest].filter(_ => is_claimed)
  }
}

test "the worst margin agrees with the model" (seed: u64) {
  plan = random_show(seed)
  margins = List.filled_by(length, now => {
    model_price(plan, 0, now).map(cents => (cents - model_cost(plan, now), now))
  })

  expect audit(plan, lamp).worst.map(it => (it.amount.units, Int(it.purchase.bought_at)))
    == margins.filter_map(margin => margin).min()
}
