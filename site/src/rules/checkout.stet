// What a viewer can buy, and the least that she can pay for it.
import ./coupon { Coupon, Drop, can_hold }
import ./money { Price }
import ./show { Clip, Product, Show }
import ./span { Minute }
import ./stacking { Step, cheapest, is_paid_from, is_receipt, total }

// A coupon on a receipt, and when the viewer claimed it.
pub data Line { claimed_at: Minute, step: Step }

// An order for one item, with all that it takes to repeat it.
pub data Purchase { bought_at: Minute, shelf_price: Price, lines: List<Line> }

pub fn Purchase.paid(self) -> Price { @lines.last()?.step.after else @shelf_price }

// The rules of the sale: whether a viewer who joined at `joined` can make this purchase. It says
// nothing of how a purchase is found, and the claims about prices are all in its terms.
pub spec fn is_possible(show: Show, product: Product, joined: Int, purchase: Purchase) -> Bool {
  now = purchase.bought_at
  joined <= now
    and show.is_on_sale(product, now)
    and purchase.shelf_price == show.shelf_price(product, now)
    and is_receipt(show.stacking, purchase.shelf_price, purchase.lines.map(line => line.step))
    and every line in purchase.lines {
      drop = line.step.drop
      show.clips.has(Clip { id: drop.id, span: drop.span, content: :coupon(drop.coupon) })
        and can_hold(drop, joined, line.claimed_at, now)
        and (drop.coupon.product is none or drop.coupon.product == product.id)
        and (drop.coupon.works_on_flash or purchase.shelf_price == product.list_price)
    }
}

// The last minute at which a viewer can join and still make this purchase.
pub fn Purchase.join_by(self) -> Minute {
  claim result <= @bought_at and every line in @lines { result <= line.claimed_at }
  claim result == @bought_at or any line in @lines { result == line.claimed_at }

  var earliest = @bought_at
  for line in @lines { earliest = min(earliest, line.claimed_at) }
  earliest
}

fn is_usable(coupon: Coupon, product: Product, shelf_price: Price) -> Bool {
  coupon.covers(product.id) and (coupon.works_on_flash or shelf_price == product.list_price)
}

// All that decides a viewer's best price in some minute.
pub data Offer { shelf_price: Price, wallet: List<Drop> }

// This is none if she hasn't joined yet, or the product isn't on sale.
pub fn offer(show: Show, product: Product, joined: Minute, now: Minute) -> Offer? {
  if now < joined or not show.is_on_sale(product, now) { return none }
  shelf_price = show.shelf_price(product, now)
  wallet = show.drops().filter(drop => {
    drop.standing(joined, now) is :held and is_usable(drop.coupon, product, shelf_price)
  })

  Offer { shelf_price, wallet }
}

// The cheapest purchase that a viewer who joined at `joined` can make at `now`.
pub fn best_purchase(show: Show, product: Product, joined: Minute, now: Minute) -> Purchase? {
  claim (result is none) == (now < joined or not show.is_on_sale(product, now))
  claim if result is some(best) {
    best.bought_at == now and is_possible(show, product, joined, best)
  }

  claim every rival: Purchase {
    if rival.bought_at == now and is_possible(show, product, joined, rival) {
      result is some(best) and best.paid() <= rival.paid()
    }
  }

  // She never spends a coupon that was offered only before she joined, or only after she bought.
  claim if result is some(best) {
    every line in best.lines {
      joined < line.step.drop.span.end and line.step.drop.span.start <= now
    }
  }

  Offer { shelf_price, wallet } = try offer(show, product, joined, now)
  steps = cheapest(show.stacking, shelf_price, wallet)
  lines = steps.map(step => Line { claimed_at: step.drop.best_claim(now), step })
  prove lines.map(line => line.step) == steps
  prove every rival: Purchase {
    if rival.bought_at == now and is_possible(show, product, joined, rival) {
      total(shelf_price, steps) <= rival.paid()
    }
  } by {
    prove is_paid_from(wallet, rival.lines.map(line => line.step))
    prove total(shelf_price, rival.lines.map(line => line.step)) == rival.paid()
  }

  Purchase { bought_at: now, shelf_price, lines }
}
