// What a viewer can buy, and the least that she can pay for it.
import ./coupon { Coupon, can_hold }
import ./money { Money, Price, Total, per_item }
import ./show { Clip, Product, Quantity, Show }
import ./span { Minute, Span }
import ./stacking { Step, Till, cents_back, is_as_low, is_paid_from, is_receipt }

// A coupon on a receipt, and when the viewer claimed it.
pub data Line { claimed_at: Minute, step: Step }

// An order for one product, with all that it takes to repeat it. The shelf price is one item's.
pub data Purchase { bought_at: Minute, quantity: Quantity, shelf_price: Price, lines: List<Line> }

// What the items come to before any coupon.
pub fn Purchase.subtotal(self) -> Total {
  claim result.units == @shelf_price.units * @quantity

  @shelf_price * @quantity
}

pub fn Purchase.paid(self) -> Total {
  claim result == if @lines.size == 0 { @subtotal() } else { @lines[@lines.size - 1].step.after }

  @lines.last()?.step.after else @subtotal()
}

pub fn Purchase.price_each(self) -> Money {
  claim (result.units - 1) * @quantity < @paid().units <= result.units * @quantity

  per_item(@paid(), @quantity)
}

// What the shop gets back for the order's ticked coupons.
pub fn Purchase.paid_back(self) -> Money {
  claim result.units == @cents_back()

  @lines.sum(line => line.step.paid_back())
}

pub spec fn Purchase.cents_back(self) -> Int { @lines.sum(line => cents_back(line.step)) }

// All that the shop gets for the order.
pub fn Purchase.takings(self) -> Money {
  claim result.units == @cents_taken()

  @paid_back() + @paid()
}

pub spec fn Purchase.cents_taken(self) -> Int { @paid().units + @cents_back() }

pub fn Purchase.uses(self, drop: Int) -> Bool { @lines.any(line => line.step.drop.id == drop) }

// The rules of the sale: whether a viewer who joined at `joined` can make this purchase. It says
// nothing of how a purchase is found, and the claims about prices are all in its terms.
pub spec fn is_possible(show: Show, product: Product, joined: Int, purchase: Purchase) -> Bool {
  now = purchase.bought_at
  joined <= now
    and show.is_on_sale(product, now)
    and purchase.quantity <= product.limit
    and purchase.shelf_price == show.shelf_price(product, now)
    and is_receipt(show.stacking, purchase.subtotal(), purchase.lines.map(line => line.step))
    and every line in purchase.lines {
      drop = line.step.drop
      show.clips.has(Clip { id: drop.id, span: drop.span, content: :coupon(drop.coupon) })
        and can_hold(drop, joined, line.claimed_at, now)
        and (drop.coupon.product is none or drop.coupon.product == product.id)
        and (drop.coupon.works_on_flash or purchase.shelf_price == product.list_price)
    }
}

// What's paid back is never negative, and never lifts the shop's takings over the shelf price.
pub proof fn takings_are_bounded(show: Show, product: Product, joined: Int, purchase: Purchase) {
  require is_possible(show, product, joined, purchase)
  claim 0 <= purchase.cents_back() <= purchase.subtotal().units - purchase.paid().units

  stacking.paid_back_is_bounded(
    show.stacking,
    purchase.subtotal(),
    purchase.lines.map(line => line.step),
  )
}

// The last minute at which a viewer can join and still make this purchase.
pub fn Purchase.join_by(self) -> Minute {
  claim result <= @bought_at and every line in @lines { result <= line.claimed_at }
  claim result == @bought_at or any line in @lines { result == line.claimed_at }

  var earliest = @bought_at
  for line in @lines { earliest = min(earliest, line.claimed_at) }
  earliest
}

// Whether the purchase can be made by someone who joins at the time that it gives.
pub spec fn is_repeatable(show: Show, product: Product, purchase: Purchase) -> Bool {
  is_possible(show, product, purchase.join_by(), purchase)
}

fn is_usable(coupon: Coupon, product: Product, shelf_price: Price) -> Bool {
  coupon.covers(product.id) and (coupon.works_on_flash or shelf_price == product.list_price)
}

// The lower price each comes first, then the fewer items, and then the lower total.
spec fn is_as_cheap(best: Purchase, rival: Purchase) -> Bool {
  best.price_each() <= rival.price_each()
    and (if best.price_each() == rival.price_each() { best.quantity <= rival.quantity })
    and (if best.quantity == rival.quantity { best.paid() <= rival.paid() })
}

// Whether `found` is a purchase that the viewer can make at `now`, and none that she can make then
// is cheaper. It's none only if she can make none at all.
pub spec fn is_best(show: Show, product: Product, joined: Int, now: Int, found: Purchase?) -> Bool {
  (if found is some(best) {
    best.bought_at == now and is_possible(show, product, joined, best)
  })
    and every rival: Purchase {
      if rival.bought_at == now and is_possible(show, product, joined, rival) {
        found is some(best) and is_as_cheap(best, rival)
      }
    }
}

// Whether this is the lowest price each that anyone can get at `now`.
pub spec fn is_best_price(show: Show, product: Product, now: Int, price: Money) -> Bool {
  any best: Purchase {
    best.price_each() == price and is_best(show, product, 0, now, best)
  }
}

// Whether these are orders that the viewer can make at `now`, for one item, for two and so on.
spec fn is_one_of_each(
  show: Show,
  product: Product,
  joined: Int,
  now: Int,
  orders: [Purchase],
) -> Bool {
  every at, order in orders {
    order.quantity == at + 1
      and order.bought_at == now
      and is_possible(show, product, joined, order)
  }
}

// Whether whatever else she can buy then costs at least as much as the order for its number.
pub spec fn are_best_orders(
  show: Show,
  product: Product,
  joined: Int,
  now: Int,
  orders: [Purchase],
) -> Bool {
  is_one_of_each(show, product, joined, now, orders) and every rival: Purchase {
    if rival.bought_at == now and is_possible(show, product, joined, rival) {
      rival.quantity <= orders.size and orders[rival.quantity - 1].paid() <= rival.paid()
    }
  }
}

// The same for the shop: whatever else she can buy leaves it more than the order for its number, or
// as much at no lower a total.
pub spec fn are_worst_orders(
  show: Show,
  product: Product,
  joined: Int,
  now: Int,
  orders: [Purchase],
) -> Bool {
  is_one_of_each(show, product, joined, now, orders) and every rival: Purchase {
    if rival.bought_at == now and is_possible(show, product, joined, rival) {
      rival.quantity <= orders.size and takes_as_little(orders[rival.quantity - 1], rival)
    }
  }
}

pub spec fn takes_as_little(worst: Purchase, rival: Purchase) -> Bool {
  (ours, theirs) = (worst.cents_taken(), rival.cents_taken())
  ours < theirs or (ours == theirs and worst.paid() <= rival.paid())
}

// Her order for each number of items up to the limit, as low as it can be by the till's aim.
pub fn check_out(
  edit till: Till,
  show: Show,
  product: Product,
  joined: Minute,
  now: Minute,
) -> List<Purchase> {
  proved require till.stacking == show.stacking
  claim till.aim == old till.aim and till.stacking == show.stacking
  claim match till.aim {
    :payment => are_best_orders(show, product, joined, now, result)
    :takings => are_worst_orders(show, product, joined, now, result)
  }

  claim result.size
    == if now < joined or not show.is_on_sale(product, now) { 0 } else { product.limit }

  if now < joined or not show.is_on_sale(product, now) { return [] }
  shelf_price = show.shelf_price(product, now)
  wallet = show.drops().filter(drop => {
    drop.standing(joined, now) is :held and is_usable(drop.coupon, product, shelf_price)
  })

  subtotals = List.filled_by(product.limit, at => Total(shelf_price * (at + 1)))
  receipts = till.ring_up(subtotals, wallet)

  // Any rival's coupons are in this wallet too, whenever she claimed them.
  prove every rival: Purchase {
    if rival.bought_at == now and is_possible(show, product, joined, rival) {
      steps = rival.lines.map(line => line.step)
      is_as_low(till.aim, rival.subtotal(), receipts[rival.quantity - 1], steps)
    }
  } by {
    prove is_paid_from(wallet, rival.lines.map(line => line.step))
  }

  orders = List.filled_by(product.limit, at => {
    lines = receipts[at].map(step => Line { claimed_at: step.drop.best_claim(now), step })
    Purchase { bought_at: now, quantity: at + 1, shelf_price, lines }
  })

  prove every at, order in orders { order.lines.map(line => line.step) == receipts[at] }
  prove is_one_of_each(show, product, joined, now, orders)

  orders
}

// The orders are by number of items, so the first with the lowest price each has the fewest.
fn cheapest(orders: [Purchase]) -> Purchase? { orders.min_by(order => order.price_each()) }

// The cheapest purchase that a viewer who joined at `joined` can make at `now`.
pub fn best_purchase(show: Show, product: Product, joined: Minute, now: Minute) -> Purchase? {
  claim is_best(show, product, joined, now, result)
  claim (result is none) == (now < joined or not show.is_on_sale(product, now))

  // She never spends a coupon that was offered only before she joined, or only after she bought.
  claim if result is some(best) {
    every line in best.lines {
      joined < line.step.drop.span.end and line.step.drop.span.start <= now
    }
  }

  claim if result is some(best) { 1 <= best.quantity <= product.limit }

  // She never pays over the list price, and no kind of coupon is on her receipt twice.
  claim if result is some(best) {
    best.price_each() <= best.shelf_price <= product.list_price
      and every later in 0..best.lines.size {
        every earlier in 0..later {
          best.lines[earlier].step.drop.coupon.kind != best.lines[later].step.drop.coupon.kind
        }
      }
  }

  var till = Till(:payment, show.stacking)
  cheapest(check_out(edit till, show, product, joined, now))
}

// Her purchase if she wants this many items. She gets the limit if that's fewer.
pub fn best_purchase_of(
  wanted: Quantity,
  show: Show,
  product: Product,
  joined: Minute,
  now: Minute,
) -> Purchase? {
  claim (result is none) == (now < joined or not show.is_on_sale(product, now))
  claim if result is some(best) {
    best.quantity == min(wanted, product.limit)
      and best.bought_at == now
      and is_possible(show, product, joined, best)
      and every rival: Purchase {
        if rival.bought_at == now
            and rival.quantity == best.quantity
            and is_possible(show, product, joined, rival) {
          best.paid() <= rival.paid()
        }
      }
  }

  var till = Till(:payment, show.stacking)
  check_out(edit till, show, product, joined, now).get(min(wanted, product.limit) - 1)
}

pub spec fn is_best_all_night(
  show: Show,
  product: Product,
  joined: Int,
  bests: [Purchase?],
) -> Bool {
  bests.size == show.length
    and every now, best in bests { is_best(show, product, joined, now, best) }
}

pub spec fn are_best_orders_all_night(
  show: Show,
  product: Product,
  joined: Int,
  night: [List<Purchase>],
) -> Bool {
  night.size == show.length
    and every now, orders in night { are_best_orders(show, product, joined, now, orders) }
}

// Her order for each number of items, in each minute of the show.
pub fn orders_all_night(show: Show, product: Product, joined: Minute) -> List<List<Purchase>> {
  claim are_best_orders_all_night(show, product, joined, result)
  claim every now, orders in result {
    (orders.size == 0) == (now < joined or not show.is_on_sale(product, now))
  }

  var till = Till(:payment, show.stacking), night = List<List<Purchase>>()
  for now in 0..show.length {
    invariant night.size == now and till.aim is :payment and till.stacking == show.stacking

    night.push(check_out(edit till, show, product, joined, now))
  }

  night
}

pub fn cheapest_orders(
  show: Show,
  product: Product,
  joined: Minute,
  night: [List<Purchase>],
) -> List<Purchase?> {
  proved require are_best_orders_all_night(show, product, joined, night)
  claim is_best_all_night(show, product, joined, result)
  claim every now, best in result { (best is none) == (night[now].size == 0) }

  night.map(cheapest)
}

// Her cheapest purchase in each minute of the show.
pub fn best_purchases(show: Show, product: Product, joined: Minute) -> List<Purchase?> {
  claim is_best_all_night(show, product, joined, result)
  claim every now, best in result {
    (best is none) == (now < joined or not show.is_on_sale(product, now))
  }

  cheapest_orders(show, product, joined, orders_all_night(show, product, joined))
}

// A newcomer joins and buys in the same minute, as cheaply as she can. This is the purchase of the
// first one in the span who pays the most for each item.
pub fn worst_for_newcomer(show: Show, product: Product, span: Span) -> Purchase? {
  claim if result is some(worst) {
    span.has(worst.bought_at) and is_best(show, product, worst.bought_at, worst.bought_at, worst)
  }

  // No newcomer has to pay more, and each earlier one can pay less.
  claim every now in span.start..span.end {
    if show.is_on_sale(product, now) {
      result is some(worst) and any hers: Purchase {
        hers.bought_at == now
          and is_possible(show, product, now, hers)
          and hers.price_each() <= worst.price_each()
          and (if now < worst.bought_at { hers.price_each() < worst.price_each() })
      }
    }
  }

  var till = Till(:payment, show.stacking), found: Purchase? = none
  for now in span.start..span.end {
    invariant till.aim is :payment
      and till.stacking == show.stacking
      and if found is some(worst) {
        span.start <= worst.bought_at < now
          and is_best(show, product, worst.bought_at, worst.bought_at, worst)
      }

    // No newcomer so far has to pay more than the one who was found.
    invariant every at in span.start..now {
      if show.is_on_sale(product, at) {
        found is some(worst) and any earlier: Purchase {
          earlier.bought_at == at
            and is_possible(show, product, at, earlier)
            and earlier.price_each() <= worst.price_each()
            and (if at < worst.bought_at { earlier.price_each() < worst.price_each() })
        }
      }
    }

    hers = cheapest(check_out(edit till, show, product, now, now)) else continue
    if found is some(worst) and hers.price_each() <= worst.price_each() { continue }
    found = hers
  }

  found
}

// The first of the purchases that have the lowest price each.
pub fn lowest(purchases: [Purchase?]) -> Purchase? {
  claim result is none or purchases.has(result)
  claim if result is some(best) {
    any at in 0..purchases.size {
      purchases[at] == best
        and every earlier in 0..at { purchases[earlier]?.price_each() != best.price_each() }
    }
  }

  claim every entry in purchases {
    if entry is some(other) {
      result is some(best) and best.price_each() <= other.price_each()
    }
  }

  var found: Purchase? = none
  for entry in purchases {
    purchase = entry else continue
    if found is some(best) and best.price_each() <= purchase.price_each() { continue }
    found = purchase
  }

  found
}

// What beats each minute's best beats every purchase of the night.
pub proof fn lowest_is_unbeaten(
  show: Show,
  product: Product,
  bests: [Purchase?],
  found: Purchase?,
) {
  require is_best_all_night(show, product, 0, bests)
  require every entry in bests {
    if entry is some(other) {
      found is some(best) and best.price_each() <= other.price_each()
    }
  }

  claim every rival: Purchase {
    if is_possible(show, product, 0, rival) {
      found is some(best) and best.price_each() <= rival.price_each()
    }
  }

  prove every rival: Purchase {
    if is_possible(show, product, 0, rival) {
      bests[rival.bought_at] is some(best) and best.price_each() <= rival.price_each()
    }
  }
}
