// What the producer can rely on when a coupon's box "Paid back to me" is ticked, and when none is.
import ./audit { audit }
import ./checkout { is_best, is_best_price }
import ./coupon { Coupon, Drop }
import ./edits { is_valid, put_clip }
import ./margins { kept }
import ./money { Money, Total }
import ./order { Line, Order }
import ./receipt { Step, is_receipt, total }
import ./sale { is_possible }
import ./show { Clip, Product, Show }
import ./stacking { Stacking }
import ./verdicts { Verdict, is_fair, is_lowest_tonight }

spec fn cents_off(step: Step) -> Int { step.before.units - step.after.units }

// The shop gets back what the ticked coupons took off, and is out of pocket for just the others.
pub proof fn is_paid_back_exactly(plan: Show, product: Product, joined: Int, order: Order) {
  require is_possible(plan, product, joined, order)

  spec steps = order.lines.map(line => line.step)
  claim order.cents_back() == steps.filter(step => step.drop.coupon.is_paid_back).sum(cents_off)
  claim order.subtotal().units - order.cents_taken()
    == steps.filter(step => not step.drop.coupon.is_paid_back).sum(cents_off)

  savings_add_up(plan.stacking, order.subtotal(), steps)
}

proof fn savings_add_up(rules: Stacking, price: Total, steps: [Step]) {
  require is_receipt(rules, price, steps)
  claim steps.sum(cents_off) == price.units - total(price, steps).units

  if steps.size > 0 { savings_add_up(rules, steps[0].after, steps[1..]) }
}

// With no box ticked, the shop keeps what she pays less the cost, as it did before there were any.
pub proof fn no_tick_pays_nothing_back(plan: Show, product: Product, joined: Int, order: Order) {
  require every clip in plan.clips {
    not (clip.content is :coupon(coupon) and coupon.is_paid_back)
  }

  require is_possible(plan, product, joined, order)
  claim order.cents_back() == 0
  claim kept(plan, product, order)
    == order.paid().units - plan.cost(product, order.quantity, order.bought_at).units
}

spec fn with_box(clip: Clip, id: Int, is_paid_back: Bool) -> Clip {
  :coupon(coupon) = clip.content else return clip
  if clip.id == id {
    Clip { ..clip, content: :coupon(Coupon { ..coupon, is_paid_back }) }
  } else {
    clip
  }
}

// Whether `after` is the same show, but with this clip's box as given.
spec fn is_set(before: Show, after: Show, id: Int, is_paid_back: Bool) -> Bool {
  after.length == before.length
    and after.stacking == before.stacking
    and after.clips.size == before.clips.size
    and every at, clip in before.clips { after.clips[at] == with_box(clip, id, is_paid_back) }
}

spec fn saved_with(plan: Show, clip: Clip) -> Show {
  var next = plan
  put_clip(edit next, clip)
  next
}

// Saving a coupon with its box ticked gives just the two shows that the proofs below compare.
pub proof fn ticking_sets_the_box(off: Show, clip: Clip) {
  require is_valid(off) and off.clips.has(clip)
  require clip.content is :coupon(coupon) and not coupon.is_paid_back

  spec on = saved_with(off, with_box(clip, clip.id, true))
  claim is_set(off, on, clip.id, true) and is_set(on, off, clip.id, false)
}

spec fn line_with_box(line: Line, id: Int, is_paid_back: Bool) -> Line {
  drop = line.step.drop
  if drop.id != id { return line }
  Line {
    ..line,
    step: Step {
      ..line.step,
      drop: Drop { ..drop, coupon: Coupon { ..drop.coupon, is_paid_back } },
    },
  }
}

spec fn order_with_box(order: Order, id: Int, is_paid_back: Bool) -> Order {
  Order { ..order, lines: order.lines.map(line => line_with_box(line, id, is_paid_back)) }
}

proof fn keeps_order(
  before: Show,
  after: Show,
  id: Int,
  is_paid_back: Bool,
  product: Product,
  joined: Int,
  order: Order,
) {
  require is_set(before, after, id, is_paid_back) and is_possible(before, product, joined, order)

  spec same = order_with_box(order, id, is_paid_back)
  claim is_possible(after, product, joined, same)
  claim same.paid() == order.paid() and same.price_each() == order.price_each()
}

// Her cheapest order has the same number and total with a coupon's box on or off.
pub proof fn tick_changes_no_price(
  off: Show,
  on: Show,
  id: Int,
  product: Product,
  joined: Int,
  now: Int,
  was: Order?,
  found: Order?,
) {
  require is_set(off, on, id, true) and is_set(on, off, id, false)
  require is_best(off, product, joined, now, was) and is_best(on, product, joined, now, found)
  claim found?.quantity == was?.quantity
    and found?.paid() == was?.paid()
    and found?.price_each() == was?.price_each()

  if was is some(order) { keeps_order(off, on, id, true, product, joined, order) }
  if found is some(order) { keeps_order(on, off, id, false, product, joined, order) }
}

// The night's lowest is the same with a coupon's box on or off.
pub proof fn tick_changes_no_lowest(off: Show, on: Show, id: Int, product: Product) {
  require is_set(off, on, id, true) and is_set(on, off, id, false)
  claim audit(on, product).lowest?.price_each() == audit(off, product).lowest?.price_each()

  if audit(off, product).lowest is some(order) { keeps_order(off, on, id, true, product, 0, order) }

  if audit(on, product).lowest is some(order) { keeps_order(on, off, id, false, product, 0, order) }
}

proof fn keeps_verdict(
  before: Show,
  after: Show,
  id: Int,
  is_paid_back: Bool,
  product: Product,
  now: Int,
) {
  require is_set(before, after, id, is_paid_back) and is_set(after, before, id, not is_paid_back)
  claim if is_lowest_tonight(before, product, now) { is_lowest_tonight(after, product, now) }
  claim every price: Money {
    if is_best_price(before, product, now, price) { is_best_price(after, product, now, price) }
  }

  prove every order: Order {
    if is_possible(before, product, 0, order) {
      same = order_with_box(order, id, is_paid_back)
      is_possible(after, product, 0, same)
        and same.paid() == order.paid()
        and same.price_each() == order.price_each()
    }
  } by {
    keeps_order(before, after, id, is_paid_back, product, 0, order)
  }

  prove every order: Order {
    if is_possible(after, product, 0, order) {
      same = order_with_box(order, id, not is_paid_back)
      is_possible(before, product, 0, same)
        and same.paid() == order.paid()
        and same.price_each() == order.price_each()
    }
  } by {
    keeps_order(after, before, id, not is_paid_back, product, 0, order)
  }

  prove every order: Order {
    if is_best(before, product, 0, now, order) {
      is_best(after, product, 0, now, order_with_box(order, id, is_paid_back))
    }
  }
}

// So is the right verdict on each minute of a claim of the host's.
pub proof fn tick_changes_no_verdict(
  off: Show,
  on: Show,
  id: Int,
  product: Product,
  now: Int,
  verdict: Verdict,
) {
  require is_set(off, on, id, true) and is_set(on, off, id, false)
  claim on.has_boast(product, now) == off.has_boast(product, now)
  claim is_fair(on, product, now, verdict) == is_fair(off, product, now, verdict)

  keeps_verdict(off, on, id, true, product, now)
  keeps_verdict(on, off, id, false, product, now)
}
