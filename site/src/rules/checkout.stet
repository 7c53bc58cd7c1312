// Searches one minute for its orders. Throughout rules/, the best is the viewer's cheapest, and the
// worst is the one that leaves the shop least.
import ./coupon { Coupon }
import ./money { Money, Price, Total }
import ./order { Line, Order }
import ./sale { is_possible }
import ./show { Product, Quantity, Show }
import ./span { Minute }
import ./till { Till, is_as_low, is_paid_from }

fn is_usable(coupon: Coupon, product: Product, shelf_price: Price) -> Bool {
  coupon.covers(product.id) and (coupon.works_on_flash or shelf_price == product.list_price)
}

// The lower price each comes first, then the fewer items, and then the lower total.
spec fn is_as_cheap(best: Order, rival: Order) -> Bool {
  best.price_each() <= rival.price_each()
    and (if best.price_each() == rival.price_each() { best.quantity <= rival.quantity })
    and (if best.quantity == rival.quantity { best.paid() <= rival.paid() })
}

// Whether `found` is an order that the viewer can make at `now`, and none that she can make then is
// cheaper. It's none only if she can make none at all.
pub spec fn is_best(show: Show, product: Product, joined: Int, now: Int, found: Order?) -> Bool {
  (if found is some(best) {
    best.bought_at == now and is_possible(show, product, joined, best)
  })
    and every rival: Order {
      if rival.bought_at == now and is_possible(show, product, joined, rival) {
        found is some(best) and is_as_cheap(best, rival)
      }
    }
}

// Whether this is the lowest price each that anyone can get at `now`.
pub spec fn is_best_price(show: Show, product: Product, now: Int, price: Money) -> Bool {
  any best: Order {
    best.price_each() == price and is_best(show, product, 0, now, best)
  }
}

// Whether these are orders that the viewer can make at `now`, for one item, for two and so on.
spec fn is_one_of_each(
  show: Show,
  product: Product,
  joined: Int,
  now: Int,
  orders: [Order],
) -> Bool {
  every at, order in orders {
    order.quantity == at + 1
      and order.bought_at == now
      and is_possible(show, product, joined, order)
  }
}

// Whether whatever else she can buy then costs at least as much as the order for its number.
pub spec fn are_best_orders(
  show: Show,
  product: Product,
  joined: Int,
  now: Int,
  orders: [Order],
) -> Bool {
  is_one_of_each(show, product, joined, now, orders) and every rival: Order {
    if rival.bought_at == now and is_possible(show, product, joined, rival) {
      rival.quantity <= orders.size and orders[rival.quantity - 1].paid() <= rival.paid()
    }
  }
}

// The same for the shop: whatever else she can buy leaves it more than the order for its number, or
// as much at no lower a total.
pub spec fn are_worst_orders(
  show: Show,
  product: Product,
  joined: Int,
  now: Int,
  orders: [Order],
) -> Bool {
  is_one_of_each(show, product, joined, now, orders) and every rival: Order {
    if rival.bought_at == now and is_possible(show, product, joined, rival) {
      rival.quantity <= orders.size and takes_as_little(orders[rival.quantity - 1], rival)
    }
  }
}

pub spec fn takes_as_little(worst: Order, rival: Order) -> Bool {
  (ours, theirs) = (worst.cents_taken(), rival.cents_taken())
  ours < theirs or (ours == theirs and worst.paid() <= rival.paid())
}

// Her order for each number of items up to the limit, as low as it can be by the till's aim.
pub fn check_out(
  edit till: Till,
  show: Show,
  product: Product,
  joined: Minute,
  now: Minute,
) -> List<Order> {
  proved require till.stacking == show.stacking
  claim till.aim == old till.aim and till.stacking == show.stacking
  claim match till.aim {
    :payment => are_best_orders(show, product, joined, now, result)
    :takings => are_worst_orders(show, product, joined, now, result)
  }

  claim result.size
    == if now < joined or not show.is_on_sale(product, now) { 0 } else { product.limit }

  if now < joined or not show.is_on_sale(product, now) { return [] }
  shelf_price = show.shelf_price(product, now)
  wallet = show.drops().filter(drop => {
    drop.standing(joined, now) is :held and is_usable(drop.coupon, product, shelf_price)
  })

  subtotals = List.filled_by(product.limit, at => Total(shelf_price * (at + 1)))
  receipts = till.ring_up(subtotals, wallet)

  // Any rival's coupons are in this wallet too, whenever she claimed them.
  prove every rival: Order {
    if rival.bought_at == now and is_possible(show, product, joined, rival) {
      steps = rival.lines.map(line => line.step)
      is_as_low(till.aim, rival.subtotal(), receipts[rival.quantity - 1], steps)
    }
  } by {
    prove is_paid_from(wallet, rival.lines.map(line => line.step))
  }

  orders = List.filled_by(product.limit, at => {
    lines = receipts[at].map(step => Line { claimed_at: step.drop.best_claim(now), step })
    Order { bought_at: now, quantity: at + 1, shelf_price, lines }
  })

  prove every at, order in orders { order.lines.map(line => line.step) == receipts[at] }
  prove is_one_of_each(show, product, joined, now, orders)

  orders
}

// The orders are by number of items, so the first with the lowest price each has the fewest.
pub fn best_of(orders: [Order]) -> Order? { orders.min_by(order => order.price_each()) }

// The cheapest order that a viewer who joined at `joined` can make at `now`.
pub fn best_order(show: Show, product: Product, joined: Minute, now: Minute) -> Order? {
  claim is_best(show, product, joined, now, result)
  claim (result is none) == (now < joined or not show.is_on_sale(product, now))

  // She never spends a coupon that was offered only before she joined, or only after she bought.
  claim if result is some(best) {
    every line in best.lines {
      joined < line.step.drop.span.end and line.step.drop.span.start <= now
    }
  }

  claim if result is some(best) { 1 <= best.quantity <= product.limit }

  // She never pays over the list price, and no kind of coupon is on her receipt twice.
  claim if result is some(best) {
    best.price_each() <= best.shelf_price <= product.list_price
      and every later in 0..best.lines.size {
        every earlier in 0..later {
          best.lines[earlier].step.drop.coupon.kind != best.lines[later].step.drop.coupon.kind
        }
      }
  }

  var till = Till(:payment, show.stacking)
  best_of(check_out(edit till, show, product, joined, now))
}

// Her order if she wants this many items. She gets the limit if that's fewer.
pub fn best_order_of(
  wanted: Quantity,
  show: Show,
  product: Product,
  joined: Minute,
  now: Minute,
) -> Order? {
  claim (result is none) == (now < joined or not show.is_on_sale(product, now))
  claim if result is some(best) {
    best.quantity == min(wanted, product.limit)
      and best.bought_at == now
      and is_possible(show, product, joined, best)
      and every rival: Order {
        if rival.bought_at == now
            and rival.quantity == best.quantity
            and is_possible(show, product, joined, rival) {
          best.paid() <= rival.paid()
        }
      }
  }

  var till = Till(:payment, show.stacking)
  check_out(edit till, show, product, joined, now).get(min(wanted, product.limit) - 1)
}
