// Checks a product's whole night for prices below cost, and for claims of the host's that are
// false. A viewer who's there from the start can do whatever a later one can, so only her orders
// are searched. The claims are about every viewer.
import ./checkout { is_best, is_best_price }
import ./losses { Loss, are_listed_once, find_losses, is_real }
import ./lowest { lowest, lowest_is_unbeaten }
import ./margins { Margin, is_unbeaten, kept, worst_is_unbeaten, worst_margins, worst_of }
import ./money { Money, per_item }
import ./night { best_of_each_minute, orders_all_night }
import ./order { Order }
import ./runs { Run, are_distinct }
import ./sale { is_possible, is_repeatable }
import ./show { Product, Show }
import ./span { Minute }
import ./true_claims { TrueClaim, are_explained, find_true_claims }
import ./verdicts { Verdict, are_fair, judge_boasts }

pub data Audit {
  product: Product,
  // The best price each that anyone can reach in each minute, or none while it isn't on sale.
  prices: List<Money?>,
  // What that order costs the shop for each item.
  costs: List<Money?>,
  lowest: Order?,
  worst: Margin?,
  losses: List<Loss>,
  verdicts: List<Run<Verdict>>,
  true_claims: List<TrueClaim>,
}

// This is rounded as the price each is, so it's over that price only if she pays under the cost.
fn cost_each(show: Show, product: Product, order: Order) -> Money {
  per_item(show.cost(product, order.quantity, order.bought_at), order.quantity)
}

spec fn is_cost_of_best(show: Show, product: Product, now: Int, cost: Money) -> Bool {
  any best: Order {
    cents = show.cost(product, best.quantity, now).units
    is_best(show, product, 0, now, best)
      and (cost.units - 1) * best.quantity < cents <= cost.units * best.quantity
  }
}

// Whether the best order at `now` has something paid back, and with that loses no money.
spec fn is_covered_by_paid_back(show: Show, product: Product, now: Int) -> Bool {
  any best: Order {
    is_best(show, product, 0, now, best)
      and best.cents_back() > 0
      and kept(show, product, best) >= 0
  }
}

pub fn audit(show: Show, product: Product) -> Audit {
  // Tonight's lowest price can be reached, and no viewer ever beats it.
  claim if result.lowest is some(best) { is_repeatable(show, product, best) }
  claim every joined: Minute {
    every rival: Order {
      if is_possible(show, product, joined, rival) {
        result.lowest is some(best) and best.price_each() <= rival.price_each()
      }
    }
  }

  // It's given with the first minute in which anyone can get it, and the fewest items then.
  claim if result.lowest is some(best) {
    is_best(show, product, 0, best.bought_at, best)
      and every now in 0..best.bought_at { result.prices[now] != best.price_each() }
  }

  // Each minute's price can be reached, and can't be beaten in that minute.
  claim result.prices.size == show.length and every now, entry in result.prices {
    if entry is some(price) { is_best_price(show, product, now, price) }
  }

  // The chart has a gap just where there's nothing to buy.
  claim every now, entry in result.prices { (entry is none) == not show.is_on_sale(product, now) }

  // The cost beside each price is that same order's, and is over it only where a loss is listed, or
  // where what's paid back on the order covers the difference.
  claim result.costs.size == show.length and every now, entry in result.costs {
    (entry is none) == (result.prices[now] is none)
      and if entry is some(cost) { is_cost_of_best(show, product, now, cost) }
  }

  claim every now, entry in result.costs {
    if entry is some(cost) and result.prices[now] is some(price) and price < cost {
      (any loss in result.losses { loss.span.has(now) })
        or is_covered_by_paid_back(show, product, now)
    }
  }

  // Each loss is real, and no order can lose money without its being listed.
  claim every loss in result.losses { is_real(show, product, loss) }
  claim every joined: Minute {
    every rival: Order {
      if is_possible(show, product, joined, rival) and kept(show, product, rival) < 0 {
        any loss in result.losses {
          loss.span.has(rival.bought_at) and loss.margin.amount.units <= kept(show, product, rival)
        }
      }
    }
  }

  // Some order leaves the shop just the worst margin. None leaves less, or as little any earlier.
  claim if result.worst is some(worst) {
    is_repeatable(show, product, worst.order)
      and worst.amount.units == kept(show, product, worst.order)
  }

  claim every joined: Minute { is_unbeaten(show, product, joined, result.worst) }

  // The margin and the list of losses never disagree about whether the product loses money.
  claim (result.worst is some(worst) and worst.amount < 0) == (result.losses.size > 0)

  // Each minute of a claim of the host's gets a verdict, and the verdict is right.
  claim are_fair(show, product, result.verdicts)

  // Each claim that holds has its order, and a warning just if a newcomer pays more during it.
  claim are_explained(show, product, result.verdicts, result.true_claims)

  // No order that's given is over the product's limit.
  claim (result.lowest?.quantity else 1) <= product.limit
    and (result.worst?.order.quantity else 1) <= product.limit
    and (every loss in result.losses { loss.margin.order.quantity <= product.limit })
    and every found in result.true_claims {
      found.best.quantity <= product.limit and (found.warning?.quantity else 1) <= product.limit
    }

  // The page counts losses and false claims, so none is listed twice or in pieces.
  claim are_listed_once(result.losses) and are_distinct(result.verdicts)

  // The claims above are about calls that return. Only a sum of money that's too large for 64 bits,
  // or a search that runs out of stack, can make it panic.
  claim never panics except ["deep recursion", Show.cost, prelude.Slice.sum]

  night = orders_all_night(show, product, 0)
  bests = best_of_each_minute(show, product, 0, night)
  margins = worst_margins(show, product, night)
  best_tonight = lowest(bests)

  // What beats each minute's best beats every order.
  proof lowest_is_unbeaten(show, product, bests, best_tonight)

  // Joining later never helps.
  prove every joined: Minute {
    every rival: Order {
      if is_possible(show, product, joined, rival) { is_possible(show, product, 0, rival) }
    }
  }

  worst_tonight = worst_of(margins)
  proof worst_is_unbeaten(show, product, margins, worst_tonight)

  verdicts = judge_boasts(show, product, bests)
  losses = find_losses(show, product, margins)
  prove if losses.size > 0 {
    margins[losses[0].span.start] is some(first)
      and first.amount < 0
      and worst_tonight is some(worst)
      and worst.amount < 0
  }

  // A cheapest order that's under its cost is either a loss, or is covered by what's paid back.
  prove every now, entry in bests {
    if entry is some(best) and best.paid() < show.cost(product, best.quantity, now) {
      (any loss in losses { loss.span.has(now) }) or is_covered_by_paid_back(show, product, now)
    }
  } by {
    if entry is some(best) {
      prove if kept(show, product, best) < 0 { margins[now] is some(worst) and worst.amount < 0 }
    }
  }

  Audit {
    product,
    prices: bests.map(best => best?.price_each()),
    costs: bests.map(best => best.map(it => cost_each(show, product, it))),
    lowest: best_tonight,
    worst: worst_tonight,
    losses,
    verdicts,
    true_claims: find_true_claims(show, product, bests, verdicts),
  }
}
