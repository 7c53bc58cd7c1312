// Checks a product's whole night for prices below cost, and for claims of the host's that are
// false. A viewer who's there from the start can do whatever a later one can, so only her purchases
// are searched. The claims are about every viewer.
import ./checkout { Purchase, best_purchases, is_best, is_best_all_night, is_possible, lowest }
import ./money { Money, Price }
import ./runs { Run, runs }
import ./show { Product, Show }
import ./span { Minute, Span }

// Minutes in which the best price stays the same and is under the cost. The purchase is in the
// first of them.
pub data Loss { span: Span, cost: Money, purchase: Purchase }

// What to make of "tonight's lowest price". The prices are the best that anyone can pay just then.
pub type Verdict = holds | beaten(Price) | not_on_sale

pub data Audit {
  product: Product,
  // The best price that anyone can reach in each minute.
  prices: List<Price?>,
  lowest: Purchase?,
  losses: List<Loss>,
  verdicts: List<Run<Verdict>>,
}

pub fn Loss.amount(self) -> Money { @cost - @purchase.paid() }

// Whether the purchase can be made by someone who joins at the time that it gives.
pub spec fn is_repeatable(show: Show, product: Product, purchase: Purchase) -> Bool {
  is_possible(show, product, purchase.join_by(), purchase)
}

// The host tells the truth if someone can pay a price now that nobody beats all night.
pub spec fn is_lowest_tonight(show: Show, product: Product, now: Int) -> Bool {
  any purchase: Purchase {
    purchase.bought_at == now
      and is_possible(show, product, 0, purchase)
      and every rival: Purchase {
        if is_possible(show, product, 0, rival) { purchase.paid() <= rival.paid() }
      }
  }
}

pub fn audit(show: Show, product: Product) -> Audit {
  // Tonight's lowest price can be reached, and no viewer ever beats it.
  claim if result.lowest is some(best) { is_repeatable(show, product, best) }
  claim every joined: Minute {
    every rival: Purchase {
      if is_possible(show, product, joined, rival) {
        result.lowest is some(best) and best.paid() <= rival.paid()
      }
    }
  }

  // Each minute's price can be reached, and can't be beaten in that minute.
  claim result.prices.size == show.length and every now, entry in result.prices {
    if entry is some(price) { is_best_price(show, product, now, price) }
  }

  // Each loss is real, and no viewer can buy under cost without its being listed.
  claim every loss in result.losses { is_real(show, product, loss) }
  claim every joined: Minute {
    every rival: Purchase {
      if is_possible(show, product, joined, rival)
          and rival.paid() < show.cost(product, rival.bought_at) {
        any loss in result.losses {
          loss.span.has(rival.bought_at) and loss.purchase.paid() <= rival.paid()
        }
      }
    }
  }

  // Each minute of a claim of the host's gets a verdict, and the verdict is right.
  claim are_fair(show, product, result.verdicts)

  bests = best_purchases(show, product, 0)
  best_tonight = lowest(bests)
  proof lowest_is_unbeaten(show, product, bests, best_tonight)

  // Joining later never helps.
  prove every joined: Minute {
    every rival: Purchase {
      if is_possible(show, product, joined, rival) { is_possible(show, product, 0, rival) }
    }
  }

  Audit {
    product,
    prices: bests.map(best => best?.paid()),
    lowest: best_tonight,
    losses: find_losses(show, product, bests),
    verdicts: judge_boasts(show, product, bests),
  }
}

pub spec fn is_real(show: Show, product: Product, loss: Loss) -> Bool {
  is_repeatable(show, product, loss.purchase)
    and loss.purchase.bought_at == loss.span.start
    and loss.purchase.paid() < loss.cost
    and every now in loss.span.start..loss.span.end {
      show.cost(product, now) == loss.cost
        and is_best_price(show, product, now, loss.purchase.paid())
    }
}

data Shortfall { paid: Price, cost: Money }

fn shortfall(best: Purchase?, cost: Money) -> Shortfall? {
  paid = try best?.paid()
  if paid < cost { Shortfall { paid, cost } } else { none }
}

fn find_losses(show: Show, product: Product, bests: [Purchase?]) -> List<Loss> {
  proved require is_best_all_night(show, product, 0, bests)
  claim every loss in result { is_real(show, product, loss) }
  claim every now, entry in bests {
    if entry is some(best) and best.paid() < show.cost(product, now) {
      any loss in result { loss.span.has(now) and loss.purchase.paid() == best.paid() }
    }
  }

  var shortfalls = List<Shortfall?>()
  for now, best in bests {
    invariant shortfalls.size == now
      and every at, entry in shortfalls { entry == shortfall(bests[at], show.cost(product, at)) }

    shortfalls.push(shortfall(best, show.cost(product, now)))
  }

  stretches = runs(shortfalls)
  var losses = List<Loss>()
  for at, run in stretches {
    invariant losses.size == at and every i, loss in losses {
      is_real(show, product, loss)
        and loss.span == stretches[i].span
        and loss.purchase.paid() == stretches[i].value.paid
    }

    purchase = bests[run.span.start] else panic("a shortfall comes from a purchase")
    prove shortfalls[run.span.start] == some(run.value) and purchase.paid() == run.value.paid
    prove every now in run.span.start..run.span.end {
      show.cost(product, now) == run.value.cost
        and is_best_price(show, product, now, purchase.paid())
    } by {
      prove shortfalls[now] == some(run.value)
      prove bests[now] is some(best)
        and best.paid() == run.value.paid
        and is_best(show, product, 0, now, best)
    }

    losses.push(Loss { span: run.span, cost: run.value.cost, purchase })
  }

  losses
}

pub spec fn is_fair(show: Show, product: Product, now: Int, verdict: Verdict) -> Bool {
  match verdict {
    :holds => is_lowest_tonight(show, product, now)
    :beaten(price) =>
      not is_lowest_tonight(show, product, now) and is_best_price(show, product, now, price)
    :not_on_sale => not show.is_on_sale(product, now)
  }
}

pub spec fn is_best_price(show: Show, product: Product, now: Int, price: Price) -> Bool {
  any best: Purchase {
    best.paid() == price and is_best(show, product, 0, now, best)
  }
}

pub spec fn are_fair(show: Show, product: Product, verdicts: [Run<Verdict>]) -> Bool {
  (every now in 0..show.length {
    if show.has_boast(product, now) {
      any run in verdicts { run.span.has(now) }
    }
  })
    and every run in verdicts {
      every now in run.span.start..run.span.end {
        show.has_boast(product, now) and is_fair(show, product, now, run.value)
      }
    }
}

fn judge(show: Show, product: Product, bests: [Purchase?], now: Minute) -> Verdict {
  proved require is_best_all_night(show, product, 0, bests) and now < bests.size
  claim is_fair(show, product, now, result)

  prove if show.is_on_sale(product, now) {
    shelf_price = show.shelf_price(product, now)
    is_possible(show, product, 0, Purchase { bought_at: now, shelf_price, lines: [] })
  }

  best_now = bests[now] else return :not_on_sale
  best_tonight = lowest(bests) else panic("there's a purchase now")
  proof lowest_is_unbeaten(show, product, bests, best_tonight)
  if best_now.paid() == best_tonight.paid() { :holds } else { :beaten(best_now.paid()) }
}

fn judge_boasts(show: Show, product: Product, bests: [Purchase?]) -> List<Run<Verdict>> {
  proved require is_best_all_night(show, product, 0, bests)
  claim are_fair(show, product, result)

  var verdicts = List<Verdict?>()
  for now in 0..show.length {
    invariant verdicts.size == now and every at, entry in verdicts {
      (entry is not none) == show.has_boast(product, at)
        and if entry is some(verdict) { is_fair(show, product, at, verdict) }
    }

    verdicts.push(
      if show.has_boast(product, now) { judge(show, product, bests, now) } else { none }
    )
  }

  runs(verdicts)
}

proof fn lowest_is_unbeaten(show: Show, product: Product, bests: [Purchase?], found: Purchase?) {
  require is_best_all_night(show, product, 0, bests)
  require every entry in bests {
    if entry is some(other) { found is some(best) and best.paid() <= other.paid() }
  }

  claim every rival: Purchase {
    if is_possible(show, product, 0, rival) { found is some(best) and best.paid() <= rival.paid() }
  }

  prove every rival: Purchase {
    if is_possible(show, product, 0, rival) {
      bests[rival.bought_at] is some(best) and best.paid() <= rival.paid()
    }
  }
}
