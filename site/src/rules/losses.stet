// Finds the minutes in which an order can cost the shop more than is paid and paid back for it.
import ./checkout
import ./margins { Margin, is_worst, is_worst_all_night }
import ./money { Money, Total }
import ./order { Purchase }
import ./runs { runs }
import ./sale { is_repeatable }
import ./show { Product, Quantity, Show }
import ./span { Span }

// Minutes in which the worst order loses money, and its number, total, amount paid back and cost
// stay the same. The purchase is in the first of them.
pub data Loss { span: Span, cost: Money, purchase: Purchase }

pub fn Loss.amount(self) -> Money {
  claim @purchase.cents_taken() + result.units == @cost.units

  @cost - @purchase.takings()
}

// Whether the worst order at `now` has this purchase's number, total and amount paid back.
spec fn is_worst_order(show: Show, product: Product, now: Int, purchase: Purchase) -> Bool {
  any worst: Margin {
    worst.purchase.quantity == purchase.quantity
      and worst.purchase.paid() == purchase.paid()
      and worst.purchase.cents_back() == purchase.cents_back()
      and is_worst(show, product, now, worst)
  }
}

// Whether a loss is all that it says, in each of its minutes.
pub spec fn is_real(show: Show, product: Product, loss: Loss) -> Bool {
  is_repeatable(show, product, loss.purchase)
    and loss.purchase.bought_at == loss.span.start
    and loss.purchase.cents_taken() < loss.cost.units
    and every now in loss.span.start..loss.span.end {
      show.cost(product, loss.purchase.quantity, now) == loss.cost
        and is_worst_order(show, product, now, loss.purchase)
    }
}

// Whether the losses are in order, no minute is in two of them, and one gives way to the next only
// where the number, the total, the amount paid back or the cost changes.
pub spec fn are_listed_once(losses: [Loss]) -> Bool {
  every later in 0..losses.size {
    every earlier in 0..later {
      (a, b) = (losses[earlier], losses[later])
      is_changed = a.purchase.quantity != b.purchase.quantity
        or a.purchase.paid() != b.purchase.paid()
        or a.purchase.cents_back() != b.purchase.cents_back()
        or a.cost != b.cost
      a.span.end < b.span.start or (a.span.end == b.span.start and is_changed)
    }
  }
}

data Shortfall { quantity: Quantity, paid: Total, paid_back: Money, cost: Money }

fn shortfall(entry: Margin?) -> Shortfall? {
  worst = try entry
  if worst.amount >= 0 { return none }
  order = worst.purchase
  Shortfall {
    quantity: order.quantity,
    paid: order.paid(),
    paid_back: order.paid_back(),
    cost: order.takings() - worst.amount,
  }
}

pub fn find_losses(show: Show, product: Product, margins: [Margin?]) -> List<Loss> {
  proved require is_worst_all_night(show, product, margins)
  claim every loss in result { is_real(show, product, loss) }
  claim are_listed_once(result)
  claim every loss in result { margins[loss.span.start] is some(worst) and worst.amount < 0 }
  claim every now, entry in margins {
    if entry is some(worst) and worst.amount < 0 {
      any loss in result {
        loss.span.has(now) and loss.purchase.cents_taken() - loss.cost.units == worst.amount.units
      }
    }
  }

  stretches = runs(margins.map(shortfall))
  var losses = List<Loss>()
  for at, run in stretches {
    invariant losses.size == at and every i, loss in losses {
      is_real(show, product, loss)
        and loss.span == stretches[i].span
        and loss.purchase.quantity == stretches[i].value.quantity
        and loss.purchase.paid() == stretches[i].value.paid
        and loss.purchase.cents_back() == stretches[i].value.paid_back.units
        and loss.cost == stretches[i].value.cost
    }

    purchase = margins[run.span.start]?.purchase else panic("a shortfall comes from a purchase")
    prove purchase.quantity == run.value.quantity and purchase.paid() == run.value.paid
    prove every now in run.span.start..run.span.end {
      show.cost(product, purchase.quantity, now) == run.value.cost
        and is_worst_order(show, product, now, purchase)
    }

    losses.push(Loss { span: run.span, cost: run.value.cost, purchase })
  }

  losses
}
