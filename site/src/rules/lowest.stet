// The night's lowest price each.
import ./night { is_best_all_night }
import ./order { Order }
import ./sale { is_possible }
import ./show { Product, Show }

// The first of the orders that have the lowest price each.
pub fn lowest(orders: [Order?]) -> Order? {
  claim result is none or orders.has(result)
  claim if result is some(best) {
    any at in 0..orders.size {
      orders[at] == best
        and every earlier in 0..at { orders[earlier]?.price_each() != best.price_each() }
    }
  }

  claim every entry in orders {
    if entry is some(other) {
      result is some(best) and best.price_each() <= other.price_each()
    }
  }

  var found: Order? = none
  for entry in orders {
    order = entry else continue
    if found is some(best) and best.price_each() <= order.price_each() { continue }
    found = order
  }

  found
}

// What beats each minute's best beats every order of the night.
pub proof fn lowest_is_unbeaten(show: Show, product: Product, bests: [Order?], found: Order?) {
  require is_best_all_night(show, product, 0, bests)
  require every entry in bests {
    if entry is some(other) {
      found is some(best) and best.price_each() <= other.price_each()
    }
  }

  claim every rival: Order {
    if is_possible(show, product, 0, rival) {
      found is some(best) and best.price_each() <= rival.price_each()
    }
  }

  prove every rival: Order {
    if is_possible(show, product, 0, rival) {
      bests[rival.bought_at] is some(best) and best.price_each() <= rival.price_each()
    }
  }
}
