// Finds the minutes in which an order can cost the shop more than is paid and paid back for it.
import ./margins { Margin, is_worst, is_worst_all_night }
import ./money { Money, Total }
import ./order { Order }
import ./runs { runs }
import ./sale { is_repeatable }
import ./show { Product, Quantity, Show }
import ./span { Span }

// Minutes in which the worst order loses money, and its number, total, amount paid back and cost
// stay the same. The margin is that of the first of them.
pub data Loss { span: Span, margin: Margin }

// Whether the worst order at `now` has this order's number, total and amount paid back.
spec fn is_worst_order(show: Show, product: Product, now: Int, order: Order) -> Bool {
  any worst: Margin {
    worst.order.quantity == order.quantity
      and worst.order.paid() == order.paid()
      and worst.order.cents_back() == order.cents_back()
      and is_worst(show, product, now, worst)
  }
}

// Whether a loss is all that it says, in each of its minutes.
pub spec fn is_real(show: Show, product: Product, loss: Loss) -> Bool {
  is_repeatable(show, product, loss.margin.order)
    and loss.margin.order.bought_at == loss.span.start
    and loss.margin.amount < 0
    and every now in loss.span.start..loss.span.end {
      show.cost(product, loss.margin.order.quantity, now) == loss.margin.cost
        and is_worst_order(show, product, now, loss.margin.order)
    }
}

// Whether the losses are in order, no minute is in two of them, and one gives way to the next only
// where the number, the total, the amount paid back or the cost changes.
pub spec fn are_listed_once(losses: [Loss]) -> Bool {
  every later in 0..losses.size {
    every earlier in 0..later {
      (a, b) = (losses[earlier], losses[later])
      is_changed = a.margin.order.quantity != b.margin.order.quantity
        or a.margin.order.paid() != b.margin.order.paid()
        or a.margin.order.cents_back() != b.margin.order.cents_back()
        or a.margin.cost != b.margin.cost
      a.span.end < b.span.start or (a.span.end == b.span.start and is_changed)
    }
  }
}

// The figures that tell one loss from the next, or none if the margin isn't a loss.
fn losing_figures(entry: Margin?) -> (Quantity, Total, Money, Money)? {
  margin = try entry
  if margin.amount >= 0 { return none }
  (margin.order.quantity, margin.order.paid(), margin.order.paid_back(), margin.cost)
}

pub fn find_losses(show: Show, product: Product, margins: [Margin?]) -> List<Loss> {
  proved require is_worst_all_night(show, product, margins)
  claim every loss in result { is_real(show, product, loss) }
  claim are_listed_once(result)
  claim every loss in result { margins[loss.span.start] is some(worst) and worst.amount < 0 }
  claim every now, entry in margins {
    if entry is some(worst) and worst.amount < 0 {
      any loss in result { loss.span.has(now) and loss.margin.amount == worst.amount }
    }
  }

  stretches = runs(margins.map(losing_figures))
  var losses = List<Loss>()
  for at, run in stretches {
    invariant losses.size == at and every i, loss in losses {
      is_real(show, product, loss)
        and loss.span == stretches[i].span
        and losing_figures(loss.margin) == stretches[i].value
    }

    margin = margins[run.span.start] else panic("a loss comes from an order")
    prove every now in run.span.start..run.span.end {
      show.cost(product, margin.order.quantity, now) == margin.cost
        and is_worst_order(show, product, now, margin.order)
    }

    losses.push(Loss { span: run.span, margin })
  }

  losses
}
