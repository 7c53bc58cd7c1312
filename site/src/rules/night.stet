// Searches each minute of a show in turn, for one viewer and one product.
import ./checkout { are_best_orders, best_of, check_out, is_best }
import ./order { Order }
import ./show { Product, Show }
import ./span { Minute }
import ./till { Till }

pub spec fn is_best_all_night(show: Show, product: Product, joined: Int, bests: [Order?]) -> Bool {
  bests.size == show.length
    and every now, best in bests { is_best(show, product, joined, now, best) }
}

pub spec fn are_best_orders_all_night(
  show: Show,
  product: Product,
  joined: Int,
  night: [List<Order>],
) -> Bool {
  night.size == show.length
    and every now, orders in night { are_best_orders(show, product, joined, now, orders) }
}

// Her order for each number of items, in each minute of the show.
pub fn orders_all_night(show: Show, product: Product, joined: Minute) -> List<List<Order>> {
  claim are_best_orders_all_night(show, product, joined, result)
  claim every now, orders in result {
    (orders.size == 0) == (now < joined or not show.is_on_sale(product, now))
  }

  var till = Till(:payment, show.stacking), night = List<List<Order>>()
  for now in 0..show.length {
    invariant night.size == now and till.aim is :payment and till.stacking == show.stacking

    night.push(check_out(edit till, show, product, joined, now))
  }

  night
}

pub fn best_of_each_minute(
  show: Show,
  product: Product,
  joined: Minute,
  night: [List<Order>],
) -> List<Order?> {
  proved require are_best_orders_all_night(show, product, joined, night)
  claim is_best_all_night(show, product, joined, result)
  claim every now, best in result { (best is none) == (night[now].size == 0) }

  night.map(best_of)
}

// Her cheapest order in each minute of the show.
pub fn best_all_night(show: Show, product: Product, joined: Minute) -> List<Order?> {
  claim is_best_all_night(show, product, joined, result)
  claim every now, best in result {
    (best is none) == (now < joined or not show.is_on_sale(product, now))
  }

  best_of_each_minute(show, product, joined, orders_all_night(show, product, joined))
}
