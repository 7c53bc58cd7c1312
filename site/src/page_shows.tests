// The random shows on which the page is compared with the slow model.
import ./rules/model { best_items }
import ./rules/random_shows { bulk_show, random_show, with_ticks }
import ./rules/show { Product, Show }

// A page takes a second or two to open, so most of its comparisons use just the first few seeds.
const plain_seeds = 60
const bulk_seeds = 50
const unticked_shows = plain_seeds + bulk_seeds
pub const page_show_count = unticked_shows + 30

// The first of these have every limit at 1, and only the last have coupons that are paid back.
pub fn page_show(at: Int) -> Show {
  if at >= unticked_shows { return with_ticks(bulk_show(u64(at)), u64(at)) }
  if at < plain_seeds { random_show(u64(at)) } else { bulk_show(u64(at)) }
}

// The comparisons would all pass on shows in which nothing happens. So five products of these shows
// have to have each sort of thing that `sorts_in` looks for, which is given a show's number.
fn expect_every_sort(
  from: Int,
  until: Int,
  sorts_in: fn(Int, Show, Product) -> List<(Text, Bool)>,
) {
  var seen = Map<Text, Int>()
  for at in from..until {
    plan = page_show(at)
    for product in plan.products {
      for (sort, is_there) in sorts_in(at, plan, product) {
        seen.get_or_insert(sort, 0) += if is_there { 1 } else { 0 }
      }
    }
  }

  for sort, count in seen { expect (sort, min(count, 5)) == (sort, 5) }
}

test "the random shows have every sort of finding" {
  set_time_limit(120s)
  expect_every_sort(0, plain_seeds, (_, plan, product) => {
    found = model.night(plan, product)
    warnings = found.true_claims.map(held => model.warning(plan, product, held))
    margins = List.filled_by(plan.length, now => model.worst_sale(plan, product, now)?.kept())
    best = model.best_orders(plan, product, 0, found.lowest?.1 else 0)
    [
      ("never on sale", found.lowest is none),
      ("a price equals its cost", margins.has(0)),
      ("worst isn't cheapest", found.worst?.1 != found.lowest?.1),
      ("losses touch", found.losses.any(a => found.losses.any(b => a.end == b.start))),
      ("claim is beaten", found.false_claims.any(it => it.value is not none)),
      ("claim while not on sale", found.false_claims.any(it => it.value is none)),
      ("claim with a warning", warnings.any(it => it is not none)),
      ("claim with no warning", warnings.any(it => it is none)),
      ("a flash does nothing", model.idle_flashes(plan).any(it => it.product == product)),
      ("three coupons stack", best.any(order => order.savings.size >= 3)),
    ]
  })
}

test "the shows with limits have every way in which an order's size can matter" {
  set_time_limit(120s)
  expect_every_sort(plain_seeds, unticked_shows, (_, plan, product) => {
    found = model.night(plan, product)
    lowest = found.lowest.map(it => best_items(plan, product, 0, it.1)) else 1
    losing = found.losses.map(it => (it.value.items, best_items(plan, product, 0, it.start)))
    warnings = found.true_claims.filter_map(held => model.warning(plan, product, held))
    [
      ("lowest is under the limit", 1 < lowest < product.limit),
      ("lowest is at the limit", 1 < lowest == product.limit),
      ("a loss has more than the cheapest", losing.any(it => it.0 > it.1)),
      ("a loss has fewer than the cheapest", losing.any(it => it.0 < it.1)),
      ("several beat a claim", lowest > 1 and found.false_claims.any(it => it.value is not none)),
      ("a newcomer buys several", warnings.any(it => best_items(plan, product, it.1, it.1) > 1)),
    ]
  })
}

test "the shows with ticks have every way in which paying back can matter" {
  set_time_limit(120s)
  expect_every_sort(unticked_shows, page_show_count, (at, plan, product) => {
    found = model.night(plan, product)
    is_dearer = found.losses.any(loss => {
      model.orders_of(loss.value.items, plan, product, 0, loss.start)[0].paid < loss.value.paid
    })

    unticked = model.night(bulk_show(u64(at)), product)
    [
      ("a loss has something paid back", found.losses.any(it => it.value.paid_back > 0)),
      ("a loss is dearer than her order for that number", is_dearer),
      ("no loss is left", found.losses.is_empty() and not unticked.losses.is_empty()),
    ]
  })
}
