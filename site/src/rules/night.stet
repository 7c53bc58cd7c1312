// Searches each minute of a show in turn, for one viewer and one product.
import ./checkout { are_best_orders, cheapest, check_out, is_best }
import ./order { Purchase }
import ./show { Product, Show }
import ./span { Minute }
import ./till { Till }

pub spec fn is_best_all_night(
  show: Show,
  product: Product,
  joined: Int,
  bests: [Purchase?],
) -> Bool {
  bests.size == show.length
    and every now, best in bests { is_best(show, product, joined, now, best) }
}

pub spec fn are_best_orders_all_night(
  show: Show,
  product: Product,
  joined: Int,
  night: [List<Purchase>],
) -> Bool {
  night.size == show.length
    and every now, orders in night { are_best_orders(show, product, joined, now, orders) }
}

// Her order for each number of items, in each minute of the show.
pub fn orders_all_night(show: Show, product: Product, joined: Minute) -> List<List<Purchase>> {
  claim are_best_orders_all_night(show, product, joined, result)
  claim every now, orders in result {
    (orders.size == 0) == (now < joined or not show.is_on_sale(product, now))
  }

  var till = Till(:payment, show.stacking), night = List<List<Purchase>>()
  for now in 0..show.length {
    invariant night.size == now and till.aim is :payment and till.stacking == show.stacking

    night.push(check_out(edit till, show, product, joined, now))
  }

  night
}

pub fn cheapest_orders(
  show: Show,
  product: Product,
  joined: Minute,
  night: [List<Purchase>],
) -> List<Purchase?> {
  proved require are_best_orders_all_night(show, product, joined, night)
  claim is_best_all_night(show, product, joined, result)
  claim every now, best in result { (best is none) == (night[now].size == 0) }

  night.map(cheapest)
}

// Her cheapest purchase in each minute of the show.
pub fn best_purchases(show: Show, product: Product, joined: Minute) -> List<Purchase?> {
  claim is_best_all_night(show, product, joined, result)
  claim every now, best in result {
    (best is none) == (now < joined or not show.is_on_sale(product, now))
  }

  cheapest_orders(show, product, joined, orders_all_night(show, product, joined))
}
