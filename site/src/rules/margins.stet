// What the shop keeps on a whole order, after the cost of its items and its gifts.
import ./checkout { Purchase, are_best_orders, are_best_orders_all_night, is_possible }
import ./money { Money }
import ./show { Product, Show }

pub data Margin { amount: Money, purchase: Purchase }

// The cents that the shop is left with.
pub spec fn kept(show: Show, product: Product, purchase: Purchase) -> Int {
  purchase.paid().units - show.cost(product, purchase.quantity, purchase.bought_at).units
}

// Whether `found` is an order that can be made at `now`, and none then leaves less, or as little
// with fewer items. It's none only if there's no order at all.
pub spec fn is_worst(show: Show, product: Product, now: Int, found: Margin?) -> Bool {
  (if found is some(worst) {
    worst.purchase.bought_at == now
      and is_possible(show, product, 0, worst.purchase)
      and worst.amount.units == kept(show, product, worst.purchase)
  })
    and every rival: Purchase {
      if rival.bought_at == now and is_possible(show, product, 0, rival) {
        found is some(worst)
          and worst.amount.units <= kept(show, product, rival)
          and (if rival.quantity < worst.purchase.quantity {
            worst.amount.units < kept(show, product, rival)
          })
      }
    }
}

pub spec fn is_worst_all_night(show: Show, product: Product, margins: [Margin?]) -> Bool {
  margins.size == show.length
    and every now, worst in margins { is_worst(show, product, now, worst) }
}

fn worst_order(show: Show, product: Product, now: Int, orders: [Purchase]) -> Margin? {
  proved require are_best_orders(show, product, 0, now, orders)
  claim is_worst(show, product, now, result)

  // Each of these orders has the same gifts, so those can't change which is worst.
  purchase = try orders.min_by(order => order.paid() - product.cost * order.quantity)
  Margin { amount: purchase.paid() - show.cost(product, purchase.quantity, now), purchase }
}

// The order that leaves the least in each minute of the show.
pub fn worst_orders(show: Show, product: Product, night: [List<Purchase>]) -> List<Margin?> {
  proved require are_best_orders_all_night(show, product, 0, night)
  claim is_worst_all_night(show, product, result)

  List.filled_by(night.size, now => worst_order(show, product, now, night[now]))
}

// The first of the orders that leave the least. It needn't be the cheapest, or the largest.
pub fn worst_margin(margins: [Margin?]) -> Margin? {
  claim result is none or margins.has(result)
  claim if result is some(worst) {
    any at in 0..margins.size {
      margins[at] == worst and every earlier in 0..at { margins[earlier]?.amount != worst.amount }
    }
  }

  claim every entry in margins {
    if entry is some(other) { result is some(worst) and worst.amount <= other.amount }
  }

  var found: Margin? = none
  for entry in margins {
    margin = entry else continue
    if found is some(worst) and worst.amount <= margin.amount { continue }
    found = margin
  }

  found
}
