// The rules of the sale, as the prover reads them. They say nothing of how an order is found, and
// the claims about prices are all in their terms.
import ./coupon { can_hold }
import ./order { Order }
import ./receipt { is_receipt, paid_back_is_bounded }
import ./show { Clip, Product, Show }

// Whether a viewer who joined at `joined` can make this order.
pub spec fn is_possible(show: Show, product: Product, joined: Int, order: Order) -> Bool {
  now = order.bought_at
  joined <= now
    and show.is_on_sale(product, now)
    and order.quantity <= product.limit
    and order.shelf_price == show.shelf_price(product, now)
    and is_receipt(show.stacking, order.subtotal(), order.lines.map(line => line.step))
    and every line in order.lines {
      drop = line.step.drop
      show.clips.has(Clip { id: drop.id, span: drop.span, content: :coupon(drop.coupon) })
        and can_hold(drop, joined, line.claimed_at, now)
        and (drop.coupon.product is none or drop.coupon.product == product.id)
        and (drop.coupon.works_on_flash or order.shelf_price == product.list_price)
    }
}

// Whether the order can be made by someone who joins at the time that it gives.
pub spec fn is_repeatable(show: Show, product: Product, order: Order) -> Bool {
  is_possible(show, product, order.join_by(), order)
}

// What's paid back is never negative, and never lifts the shop's takings over the shelf price.
pub proof fn takings_are_bounded(show: Show, product: Product, joined: Int, order: Order) {
  require is_possible(show, product, joined, order)
  claim 0 <= order.cents_back() <= order.subtotal().units - order.paid().units

  paid_back_is_bounded(show.stacking, order.subtotal(), order.lines.map(line => line.step))
}
