// The night's lowest price each.
import ./night { is_best_all_night }
import ./order { Purchase }
import ./sale { is_possible }
import ./show { Product, Show }

// The first of the purchases that have the lowest price each.
pub fn lowest(purchases: [Purchase?]) -> Purchase? {
  claim result is none or purchases.has(result)
  claim if result is some(best) {
    any at in 0..purchases.size {
      purchases[at] == best
        and every earlier in 0..at { purchases[earlier]?.price_each() != best.price_each() }
    }
  }

  claim every entry in purchases {
    if entry is some(other) {
      result is some(best) and best.price_each() <= other.price_each()
    }
  }

  var found: Purchase? = none
  for entry in purchases {
    purchase = entry else continue
    if found is some(best) and best.price_each() <= purchase.price_each() { continue }
    found = purchase
  }

  found
}

// What beats each minute's best beats every purchase of the night.
pub proof fn lowest_is_unbeaten(
  show: Show,
  product: Product,
  bests: [Purchase?],
  found: Purchase?,
) {
  require is_best_all_night(show, product, 0, bests)
  require every entry in bests {
    if entry is some(other) {
      found is some(best) and best.price_each() <= other.price_each()
    }
  }

  claim every rival: Purchase {
    if is_possible(show, product, 0, rival) {
      found is some(best) and best.price_each() <= rival.price_each()
    }
  }

  prove every rival: Purchase {
    if is_possible(show, product, 0, rival) {
      bests[rival.bought_at] is some(best) and best.price_each() <= rival.price_each()
    }
  }
}
