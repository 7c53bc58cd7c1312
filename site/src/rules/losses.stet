// Finds the minutes in which a viewer can pay less than her order costs the shop.
import ./checkout { Purchase, is_repeatable }
import ./margins { Margin, is_worst, is_worst_all_night }
import ./money { Money, Total }
import ./runs { runs }
import ./show { Product, Quantity, Show }
import ./span { Span }

// Minutes in which the worst order loses money, and its number, total and cost stay the same. The
// purchase is in the first of them.
pub data Loss { span: Span, cost: Money, purchase: Purchase }

pub fn Loss.amount(self) -> Money {
  claim @purchase.paid().units + result.units == @cost.units

  @cost - @purchase.paid()
}

// Whether the worst order at `now` is for this many items and this total.
spec fn is_worst_order(show: Show, product: Product, now: Int, quantity: Int, paid: Total) -> Bool {
  any worst: Margin {
    worst.purchase.quantity == quantity
      and worst.purchase.paid() == paid
      and is_worst(show, product, now, worst)
  }
}

// Whether a loss is all that it says, in each of its minutes.
pub spec fn is_real(show: Show, product: Product, loss: Loss) -> Bool {
  is_repeatable(show, product, loss.purchase)
    and loss.purchase.bought_at == loss.span.start
    and loss.purchase.paid() < loss.cost
    and every now in loss.span.start..loss.span.end {
      show.cost(product, loss.purchase.quantity, now) == loss.cost
        and is_worst_order(show, product, now, loss.purchase.quantity, loss.purchase.paid())
    }
}

// Whether the losses are in order, no minute is in two of them, and one gives way to the next only
// where the number, the total or the cost changes.
pub spec fn are_listed_once(losses: [Loss]) -> Bool {
  every later in 0..losses.size {
    every earlier in 0..later {
      (a, b) = (losses[earlier], losses[later])
      is_changed = a.purchase.quantity != b.purchase.quantity
        or a.purchase.paid() != b.purchase.paid()
        or a.cost != b.cost
      a.span.end < b.span.start or (a.span.end == b.span.start and is_changed)
    }
  }
}

data Shortfall { quantity: Quantity, paid: Total, cost: Money }

fn shortfall(entry: Margin?) -> Shortfall? {
  worst = try entry
  if worst.amount >= 0 { return none }
  paid = worst.purchase.paid()
  Shortfall { quantity: worst.purchase.quantity, paid, cost: paid - worst.amount }
}

pub fn find_losses(show: Show, product: Product, margins: [Margin?]) -> List<Loss> {
  proved require is_worst_all_night(show, product, margins)
  claim every loss in result { is_real(show, product, loss) }
  claim are_listed_once(result)
  claim every loss in result { margins[loss.span.start] is some(worst) and worst.amount < 0 }
  claim every now, entry in margins {
    if entry is some(worst) and worst.amount < 0 {
      any loss in result {
        loss.span.has(now) and loss.purchase.paid().units - loss.cost.units == worst.amount.units
      }
    }
  }

  stretches = runs(margins.map(shortfall))
  var losses = List<Loss>()
  for at, run in stretches {
    invariant losses.size == at and every i, loss in losses {
      is_real(show, product, loss)
        and loss.span == stretches[i].span
        and loss.purchase.quantity == stretches[i].value.quantity
        and loss.purchase.paid() == stretches[i].value.paid
        and loss.cost == stretches[i].value.cost
    }

    purchase = margins[run.span.start]?.purchase else panic("a shortfall comes from a purchase")
    prove purchase.quantity == run.value.quantity and purchase.paid() == run.value.paid
    prove every now in run.span.start..run.span.end {
      show.cost(product, purchase.quantity, now) == run.value.cost
        and is_worst_order(show, product, now, purchase.quantity, purchase.paid())
    }

    losses.push(Loss { span: run.span, cost: run.value.cost, purchase })
  }

  losses
}
