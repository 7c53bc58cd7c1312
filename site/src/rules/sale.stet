// The rules of the sale, as the prover reads them. They say nothing of how a purchase is found, and
// the claims about prices are all in their terms.
import ./coupon { can_hold }
import ./order { Purchase }
import ./receipt { is_receipt, paid_back_is_bounded }
import ./show { Clip, Product, Show }

// Whether a viewer who joined at `joined` can make this purchase.
pub spec fn is_possible(show: Show, product: Product, joined: Int, purchase: Purchase) -> Bool {
  now = purchase.bought_at
  joined <= now
    and show.is_on_sale(product, now)
    and purchase.quantity <= product.limit
    and purchase.shelf_price == show.shelf_price(product, now)
    and is_receipt(show.stacking, purchase.subtotal(), purchase.lines.map(line => line.step))
    and every line in purchase.lines {
      drop = line.step.drop
      show.clips.has(Clip { id: drop.id, span: drop.span, content: :coupon(drop.coupon) })
        and can_hold(drop, joined, line.claimed_at, now)
        and (drop.coupon.product is none or drop.coupon.product == product.id)
        and (drop.coupon.works_on_flash or purchase.shelf_price == product.list_price)
    }
}

// Whether the purchase can be made by someone who joins at the time that it gives.
pub spec fn is_repeatable(show: Show, product: Product, purchase: Purchase) -> Bool {
  is_possible(show, product, purchase.join_by(), purchase)
}

// What's paid back is never negative, and never lifts the shop's takings over the shelf price.
pub proof fn takings_are_bounded(show: Show, product: Product, joined: Int, purchase: Purchase) {
  require is_possible(show, product, joined, purchase)
  claim 0 <= purchase.cents_back() <= purchase.subtotal().units - purchase.paid().units

  paid_back_is_bounded(show.stacking, purchase.subtotal(), purchase.lines.map(line => line.step))
}
