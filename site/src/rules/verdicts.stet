// Judges each minute in which the host says that a price is tonight's lowest.
import ./checkout { is_best_price }
import ./lowest { lowest, lowest_is_unbeaten }
import ./money { Money }
import ./night { is_best_all_night }
import ./order { Order }
import ./runs { Run, are_distinct, runs }
import ./sale { is_possible }
import ./show { Product, Show }
import ./span { Minute }

// What to make of "tonight's lowest price". A price is the best for each item just then.
pub type Verdict = holds | beaten(Money) | not_on_sale

// The host tells the truth if someone can pay a price now that nobody beats all night.
pub spec fn is_lowest_tonight(show: Show, product: Product, now: Int) -> Bool {
  any order: Order {
    order.bought_at == now and is_possible(show, product, 0, order) and every rival: Order {
      if is_possible(show, product, 0, rival) { order.price_each() <= rival.price_each() }
    }
  }
}

pub spec fn is_fair(show: Show, product: Product, now: Int, verdict: Verdict) -> Bool {
  match verdict {
    :holds => is_lowest_tonight(show, product, now)
    :beaten(price) =>
      not is_lowest_tonight(show, product, now) and is_best_price(show, product, now, price)
    :not_on_sale => not show.is_on_sale(product, now)
  }
}

pub spec fn are_fair(show: Show, product: Product, verdicts: [Run<Verdict>]) -> Bool {
  (every now in 0..show.length {
    if show.has_boast(product, now) {
      any run in verdicts { run.span.has(now) }
    }
  })
    and every run in verdicts {
      every now in run.span.start..run.span.end {
        show.has_boast(product, now) and is_fair(show, product, now, run.value)
      }
    }
}

fn judge(show: Show, product: Product, bests: [Order?], least: Order?, now: Minute) -> Verdict {
  proved require is_best_all_night(show, product, 0, bests) and now < bests.size
  proved require least == lowest(bests)
  claim is_fair(show, product, now, result)

  // Whatever is on sale can be bought with no coupons.
  prove if show.is_on_sale(product, now) {
    shelf_price = show.shelf_price(product, now)
    is_possible(show, product, 0, Order { bought_at: now, quantity: 1, shelf_price, lines: [] })
  }

  best_now = bests[now] else return :not_on_sale
  best_tonight = least else panic("there's an order now")
  proof lowest_is_unbeaten(show, product, bests, best_tonight)
  if best_now.price_each() == best_tonight.price_each() {
    :holds
  } else {
    :beaten(best_now.price_each())
  }
}

pub fn judge_boasts(show: Show, product: Product, bests: [Order?]) -> List<Run<Verdict>> {
  proved require is_best_all_night(show, product, 0, bests)
  claim are_fair(show, product, result) and are_distinct(result)

  least = lowest(bests)
  var verdicts = List<Verdict?>()
  for now in 0..show.length {
    invariant verdicts.size == now and every at, entry in verdicts {
      (entry is not none) == show.has_boast(product, at)
        and if entry is some(verdict) { is_fair(show, product, at, verdict) }
    }

    verdicts.push(
      if show.has_boast(product, now) { judge(show, product, bests, least, now) } else { none }
    )
  }

  runs(verdicts)
}
