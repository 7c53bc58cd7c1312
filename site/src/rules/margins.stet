// What the shop keeps on a whole order, with what's paid back, and after the cost of its items and
// its gifts.
import ./checkout { are_best_orders, are_worst_orders, check_out }
import ./money { Money }
import ./night { are_best_orders_all_night }
import ./order { Order }
import ./sale { is_possible, takings_are_bounded }
import ./show { Product, Show }
import ./span { Minute }
import ./till { Till }

// An order, its cost with its gifts, and the amount that the shop keeps, which is negative for a
// loss. The findings, the Products tab and the phone all read these.
pub type Margin { pub readonly order: Order, pub readonly cost: Money, pub readonly amount: Money }
  claim @amount.units == @order.cents_taken() - @cost.units

// It's inline so that the audit can prove, from what it knows of the order, that the sum fits.
pub inline fn Margin.new(show: Show, product: Product, take order: Order) -> Margin {
  claim result.order == order and result.amount.units == kept(show, product, order)

  cost = show.cost(product, order.quantity, order.bought_at)
  Margin { cost, amount: order.takings() - cost, order }
}

// The cents that the shop is left with.
pub spec fn kept(show: Show, product: Product, order: Order) -> Int {
  order.cents_taken() - show.cost(product, order.quantity, order.bought_at).units
}

// Whether `found` is an order that can be made at `now`, and none then leaves less, or as little
// with fewer items, or with as many for a lower total. It's none only if there's no order at all.
pub spec fn is_worst(show: Show, product: Product, now: Int, found: Margin?) -> Bool {
  (if found is some(worst) {
    worst.order.bought_at == now
      and is_possible(show, product, 0, worst.order)
      and worst.amount.units == kept(show, product, worst.order)
  })
    and every rival: Order {
      if rival.bought_at == now and is_possible(show, product, 0, rival) {
        found is some(worst)
          and worst.amount.units <= kept(show, product, rival)
          and (if rival.quantity < worst.order.quantity
              or (rival.quantity == worst.order.quantity and rival.paid() < worst.order.paid()) {
                worst.amount.units < kept(show, product, rival)
              })
      }
    }
}

pub spec fn is_worst_all_night(show: Show, product: Product, margins: [Margin?]) -> Bool {
  margins.size == show.length
    and every now, worst in margins { is_worst(show, product, now, worst) }
}

fn worst_margin(
  edit till: Till,
  show: Show,
  product: Product,
  now: Minute,
  bests: [Order],
) -> Margin? {
  proved require till.aim is :takings and till.stacking == show.stacking
  proved require are_best_orders(show, product, 0, now, bests)
  claim is_worst(show, product, now, result)
  claim till.aim is :takings and till.stacking == show.stacking

  prove every order: Order {
    if is_possible(show, product, 0, order) { 0 <= order.cents_back() <= order.subtotal().units }
  } by {
    takings_are_bounded(show, product, 0, order)
  }

  // Her cheapest orders are the shop's worst too, unless something on them is paid back. Then she
  // may leave it less by paying more, with a coupon that isn't.
  orders: [Order] = if bests.all(order => order.paid_back() == 0) {
    bests
  } else {
    check_out(edit till, show, product, 0, now)
  }

  prove are_worst_orders(show, product, 0, now, orders)

  // Each of these orders has the same gifts, so those can't change which is worst.
  order = try orders.min_by(it => it.takings() - product.cost * it.quantity)
  Margin(show, product, order)
}

// The least that the shop keeps in each minute of the show.
pub fn worst_margins(show: Show, product: Product, night: [List<Order>]) -> List<Margin?> {
  proved require are_best_orders_all_night(show, product, 0, night)
  claim is_worst_all_night(show, product, result)

  var till = Till(:takings, show.stacking), margins = List<Margin?>()
  for now, bests in night {
    invariant margins.size == now and till.aim is :takings and till.stacking == show.stacking

    margins.push(worst_margin(edit till, show, product, now, bests))
  }

  margins
}

// The first of the lowest margins. Its order needn't be the cheapest, or the largest.
pub fn worst_of(margins: [Margin?]) -> Margin? {
  claim result is none or margins.has(result)
  claim if result is some(worst) {
    any at in 0..margins.size {
      margins[at] == worst and every earlier in 0..at { margins[earlier]?.amount != worst.amount }
    }
  }

  claim every entry in margins {
    if entry is some(other) { result is some(worst) and worst.amount <= other.amount }
  }

  var found: Margin? = none
  for entry in margins {
    margin = entry else continue
    if found is some(worst) and worst.amount <= margin.amount { continue }
    found = margin
  }

  found
}

// Whether no order of the night leaves less than `found`, or as little any earlier.
pub spec fn is_unbeaten(show: Show, product: Product, joined: Int, found: Margin?) -> Bool {
  opaque

  every rival: Order {
    if is_possible(show, product, joined, rival) {
      hers = kept(show, product, rival)
      found is some(worst)
        and worst.amount.units <= hers
        and (if rival.bought_at < worst.order.bought_at { worst.amount.units < hers })
    }
  }
}

// What's under each minute's worst is under every order of the night, whenever she joins.
pub proof fn worst_is_unbeaten(show: Show, product: Product, margins: [Margin?], found: Margin?) {
  require is_worst_all_night(show, product, margins) and found == worst_of(margins)
  claim every joined: Minute { is_unbeaten(show, product, joined, found) }

  prove every rival: Order {
    if is_possible(show, product, 0, rival) {
      margins[rival.bought_at] is some(worst) and worst.amount.units <= kept(show, product, rival)
    }
  }
}
