// What the shop keeps on an order, after the cost of the product and its gifts.
import ./checkout { Purchase, is_best_all_night }
import ./money { Money }
import ./show { Product, Show }

pub data Margin { amount: Money, purchase: Purchase }

// The first of the orders that leave the least. Gifts come and go, so it needn't be the cheapest.
pub fn worst_margin(show: Show, product: Product, bests: [Purchase?]) -> Margin? {
  proved require is_best_all_night(show, product, 0, bests)
  claim if result is some(worst) {
    bests.has(worst.purchase)
      and worst.amount == worst.purchase.paid() - show.cost(product, 1, worst.purchase.bought_at)
  }

  claim every now, entry in bests {
    if entry is some(best) {
      kept = best.paid() - show.cost(product, 1, now)
      result is some(worst)
        and worst.amount <= kept
        and (if now < worst.purchase.bought_at { worst.amount < kept })
    }
  }

  var found: Margin? = none
  for now, entry in bests {
    purchase = entry else continue
    amount = purchase.paid() - show.cost(product, 1, now)
    if found is some(worst) and worst.amount <= amount { continue }
    found = Margin { amount, purchase }
  }

  found
}
