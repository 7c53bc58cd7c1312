// What it costs a viewer to have collected no coupons.
import ./checkout { best_of, check_out, is_best }
import ./order { Order }
import ./sale { is_possible }
import ./show { Product, Show }
import ./span { Span }
import ./till { Till }

// A newcomer joins and buys in the same minute, as cheaply as she can. This is what the first one
// in the span who pays the most for each item buys.
pub fn dearest_for_newcomer(show: Show, product: Product, span: Span) -> Order? {
  claim if result is some(dearest) {
    span.has(dearest.bought_at)
      and is_best(show, product, dearest.bought_at, dearest.bought_at, dearest)
  }

  // No newcomer has to pay more, and each earlier one can pay less.
  claim every now in span.start..span.end {
    if show.is_on_sale(product, now) {
      result is some(dearest) and any hers: Order {
        hers.bought_at == now
          and is_possible(show, product, now, hers)
          and hers.price_each() <= dearest.price_each()
          and (if now < dearest.bought_at { hers.price_each() < dearest.price_each() })
      }
    }
  }

  var till = Till(:payment, show.stacking), found: Order? = none
  for now in span.start..span.end {
    invariant till.aim is :payment
      and till.stacking == show.stacking
      and if found is some(dearest) {
        span.start <= dearest.bought_at < now
          and is_best(show, product, dearest.bought_at, dearest.bought_at, dearest)
      }

    // No newcomer so far has to pay more than the one who was found.
    invariant every at in span.start..now {
      if show.is_on_sale(product, at) {
        found is some(dearest) and any earlier: Order {
          earlier.bought_at == at
            and is_possible(show, product, at, earlier)
            and earlier.price_each() <= dearest.price_each()
            and (if at < dearest.bought_at { earlier.price_each() < dearest.price_each() })
        }
      }
    }

    hers = best_of(check_out(edit till, show, product, now, now)) else continue
    if found is some(dearest) and hers.price_each() <= dearest.price_each() { continue }
    found = hers
  }

  found
}
