// Finds the minutes in which an order can cost the shop more than is paid and paid back for it.
import ./checkout
import ./margins { Margin, is_worst, is_worst_all_night }
import ./money { Money, Total }
import ./order { Order }
import ./runs { runs }
import ./sale { is_repeatable }
import ./show { Product, Quantity, Show }
import ./span { Span }

// Minutes in which the worst order loses money, and its number, total, amount paid back and cost
// stay the same. The order is made in the first of them.
pub data Loss { span: Span, cost: Money, order: Order }

pub fn Loss.amount(self) -> Money {
  claim @order.cents_taken() + result.units == @cost.units

  @cost - @order.takings()
}

// Whether the worst order at `now` has this order's number, total and amount paid back.
spec fn is_worst_order(show: Show, product: Product, now: Int, order: Order) -> Bool {
  any worst: Margin {
    worst.order.quantity == order.quantity
      and worst.order.paid() == order.paid()
      and worst.order.cents_back() == order.cents_back()
      and is_worst(show, product, now, worst)
  }
}

// Whether a loss is all that it says, in each of its minutes.
pub spec fn is_real(show: Show, product: Product, loss: Loss) -> Bool {
  is_repeatable(show, product, loss.order)
    and loss.order.bought_at == loss.span.start
    and loss.order.cents_taken() < loss.cost.units
    and every now in loss.span.start..loss.span.end {
      show.cost(product, loss.order.quantity, now) == loss.cost
        and is_worst_order(show, product, now, loss.order)
    }
}

// Whether the losses are in order, no minute is in two of them, and one gives way to the next only
// where the number, the total, the amount paid back or the cost changes.
pub spec fn are_listed_once(losses: [Loss]) -> Bool {
  every later in 0..losses.size {
    every earlier in 0..later {
      (a, b) = (losses[earlier], losses[later])
      is_changed = a.order.quantity != b.order.quantity
        or a.order.paid() != b.order.paid()
        or a.order.cents_back() != b.order.cents_back()
        or a.cost != b.cost
      a.span.end < b.span.start or (a.span.end == b.span.start and is_changed)
    }
  }
}

data Shortfall { quantity: Quantity, paid: Total, paid_back: Money, cost: Money }

fn shortfall(entry: Margin?) -> Shortfall? {
  worst = try entry
  if worst.amount >= 0 { return none }
  order = worst.order
  Shortfall {
    quantity: order.quantity,
    paid: order.paid(),
    paid_back: order.paid_back(),
    cost: order.takings() - worst.amount,
  }
}

pub fn find_losses(show: Show, product: Product, margins: [Margin?]) -> List<Loss> {
  proved require is_worst_all_night(show, product, margins)
  claim every loss in result { is_real(show, product, loss) }
  claim are_listed_once(result)
  claim every loss in result { margins[loss.span.start] is some(worst) and worst.amount < 0 }
  claim every now, entry in margins {
    if entry is some(worst) and worst.amount < 0 {
      any loss in result {
        loss.span.has(now) and loss.order.cents_taken() - loss.cost.units == worst.amount.units
      }
    }
  }

  stretches = runs(margins.map(shortfall))
  var losses = List<Loss>()
  for at, run in stretches {
    invariant losses.size == at and every i, loss in losses {
      is_real(show, product, loss)
        and loss.span == stretches[i].span
        and loss.order.quantity == stretches[i].value.quantity
        and loss.order.paid() == stretches[i].value.paid
        and loss.order.cents_back() == stretches[i].value.paid_back.units
        and loss.cost == stretches[i].value.cost
    }

    order = margins[run.span.start]?.order else panic("a shortfall comes from an order")
    prove order.quantity == run.value.quantity and order.paid() == run.value.paid
    prove every now in run.span.start..run.span.end {
      show.cost(product, order.quantity, now) == run.value.cost
        and is_worst_order(show, product, now, order)
    }

    losses.push(Loss { span: run.span, cost: run.value.cost, order })
  }

  losses
}
