// Finds the minutes in which a viewer can pay less than her order costs the shop.
import ./checkout { Purchase, is_best, is_best_all_night, is_best_price, is_repeatable }
import ./money { Money, Price }
import ./runs { runs }
import ./show { Product, Show }
import ./span { Span }

// Minutes in which the best price stays the same and is under the cost. The purchase is in the
// first of them.
pub data Loss { span: Span, cost: Money, purchase: Purchase }

pub fn Loss.amount(self) -> Money {
  claim @purchase.paid().units + result.units == @cost.units

  @cost - @purchase.paid()
}

// Whether a loss is all that it says, in each of its minutes.
pub spec fn is_real(show: Show, product: Product, loss: Loss) -> Bool {
  is_repeatable(show, product, loss.purchase)
    and loss.purchase.bought_at == loss.span.start
    and loss.purchase.paid() < loss.cost
    and every now in loss.span.start..loss.span.end {
      show.cost(product, 1, now) == loss.cost
        and is_best_price(show, product, now, loss.purchase.paid())
    }
}

// Whether the losses are in order, no minute is in two of them, and one gives way to the next only
// where the price or the cost changes.
pub spec fn are_listed_once(losses: [Loss]) -> Bool {
  every later in 0..losses.size {
    every earlier in 0..later {
      (a, b) = (losses[earlier], losses[later])
      is_changed = a.purchase.paid() != b.purchase.paid() or a.cost != b.cost
      a.span.end < b.span.start or (a.span.end == b.span.start and is_changed)
    }
  }
}

data Shortfall { paid: Price, cost: Money }

fn shortfall(best: Purchase?, cost: Money) -> Shortfall? {
  paid = try best?.paid()
  if paid < cost { Shortfall { paid, cost } } else { none }
}

pub fn find_losses(show: Show, product: Product, bests: [Purchase?]) -> List<Loss> {
  proved require is_best_all_night(show, product, 0, bests)
  claim every loss in result { is_real(show, product, loss) }
  claim are_listed_once(result)
  claim every now, entry in bests {
    if entry is some(best) and best.paid() < show.cost(product, 1, now) {
      any loss in result { loss.span.has(now) and loss.purchase.paid() == best.paid() }
    }
  }

  var shortfalls = List<Shortfall?>()
  for now, best in bests {
    invariant shortfalls.size == now
      and every at, entry in shortfalls { entry == shortfall(bests[at], show.cost(product, 1, at)) }

    shortfalls.push(shortfall(best, show.cost(product, 1, now)))
  }

  stretches = runs(shortfalls)
  var losses = List<Loss>()
  for at, run in stretches {
    invariant losses.size == at and every i, loss in losses {
      is_real(show, product, loss)
        and loss.span == stretches[i].span
        and loss.purchase.paid() == stretches[i].value.paid
        and loss.cost == stretches[i].value.cost
    }

    purchase = bests[run.span.start] else panic("a shortfall comes from a purchase")
    prove purchase.paid() == run.value.paid
    prove every now in run.span.start..run.span.end {
      show.cost(product, 1, now) == run.value.cost
        and is_best_price(show, product, now, purchase.paid())
    }

    losses.push(Loss { span: run.span, cost: run.value.cost, purchase })
  }

  losses
}
