// A claim of the host's can be true and still out of a newcomer's reach, which the host should
// know.
import ./checkout { is_best }
import ./newcomer { dearest_for_newcomer }
import ./night { is_best_all_night }
import ./order { Order }
import ./runs { Run }
import ./sale { is_possible, is_repeatable }
import ./show { Product, Show }
import ./span { Minute, Span }
import ./verdicts { Verdict, are_fair, is_lowest_tonight }

// Minutes in which the host's claim holds. `best` gets tonight's lowest price in the first of them.
// If a newcomer has to pay more in any of them, `warning` is what the first who pays the most buys.
pub data TrueClaim { span: Span, best: Order, warning: Order? }

// Whether a viewer who joins at `now` can buy at once for this many cents each, or fewer.
spec fn can_newcomer_pay(show: Show, product: Product, now: Int, cents: Int) -> Bool {
  any hers: Order {
    hers.bought_at == now
      and is_possible(show, product, now, hers)
      and hers.price_each().units <= cents
  }
}

spec fn is_backed_up(show: Show, product: Product, found: TrueClaim) -> Bool {
  found.best.bought_at == found.span.start
    and is_repeatable(show, product, found.best)
    and is_best(show, product, 0, found.span.start, found.best)
    and every joined: Minute {
      every rival: Order {
        if is_possible(show, product, joined, rival) {
          found.best.price_each() <= rival.price_each()
        }
      }
    }
}

spec fn is_warned_rightly(show: Show, product: Product, found: TrueClaim) -> Bool {
  span = found.span
  match found.warning {
    none => every now in span.start..span.end {
      can_newcomer_pay(show, product, now, found.best.price_each().units)
    }
    some(late) => span.has(late.bought_at)
      and late.quantity <= product.limit
      and late.price_each() > found.best.price_each()
      and is_best(show, product, late.bought_at, late.bought_at, late)
      and every now in span.start..span.end {
        can_newcomer_pay(show, product, now, late.price_each().units)
          and (if now < late.bought_at {
            can_newcomer_pay(show, product, now, late.price_each().units - 1)
          })
      }
  }
}

// Whether there's one for each verdict that holds, with its minutes, and all that each says is so.
pub spec fn are_explained(
  show: Show,
  product: Product,
  verdicts: [Run<Verdict>],
  true_claims: [TrueClaim],
) -> Bool {
  true_claims.map(found => found.span)
      == verdicts.filter(run => run.value is :holds).map(run => run.span)
    and every found in true_claims {
      is_backed_up(show, product, found) and is_warned_rightly(show, product, found)
    }
}

fn explain(show: Show, product: Product, bests: [Order?], span: Span) -> TrueClaim {
  proved require is_best_all_night(show, product, 0, bests)
  proved require every now in span.start..span.end { is_lowest_tonight(show, product, now) }
  claim result.span == span
  claim is_backed_up(show, product, result) and is_warned_rightly(show, product, result)

  best = bests[span.start] else panic("a true claim has a price")
  late = dearest_for_newcomer(show, product, span) else panic("it's on sale")
  TrueClaim { span, best, warning: if late.price_each() > best.price_each() { late } else { none } }
}

pub fn find_true_claims(
  show: Show,
  product: Product,
  bests: [Order?],
  verdicts: [Run<Verdict>],
) -> List<TrueClaim> {
  proved require is_best_all_night(show, product, 0, bests) and are_fair(show, product, verdicts)
  claim are_explained(show, product, verdicts, result)

  verdicts.filter(run => run.value is :holds).map(run => explain(show, product, bests, run.span))
}
