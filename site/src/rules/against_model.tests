// Compares the search and the audit with the slow model, on random shows.
import random
import ./audit { audit }
import ./checkout { best_order, best_order_of }
import ./losses { Loss }
import ./model { Sale, Stretch }
import ./random_shows { bulk_show, random_show, with_ticks }
import ./show { Product, Show }

test "every viewer's best price agrees with the model" (seed: u64) {
  plan = random_show(seed)
  for product in plan.products {
    for joined in 0..plan.length by plan.length / 4 {
      for now in 0..plan.length {
        expect best_order(plan, product, joined, now)?.paid().units
          == model.price(plan, product, joined, now)
      }
    }
  }
}

test "her cheapest order, and her order for any number, agree with the model" (seed: u64) {
  set_time_limit(120s)
  plan = bulk_show(seed)
  var rng = random.stream(seed, 4)
  for product in plan.products {
    for now in 0..plan.length by 1 + plan.length / 30 {
      (joined, wanted) = (rng.below(now + 2) * rng.below(2), 1 + rng.below(10))
      expect best_order(plan, product, joined, now).map(it => (Int(it.quantity), it.paid().units))
        == model.best_orders(plan, product, joined, now).first().map(it => (it.items, it.paid))

      items = min(wanted, product.limit)
      hers = best_order_of(wanted, plan, product, joined, now)
      expect hers.map(it => (Int(it.quantity), it.paid().units, it.price_each().units))
        == model.orders_of(items, plan, product, joined, now)
          .first()
          .map(it => (items, it.paid, it.price_each()))
    }
  }
}

fn as_modeled(loss: Loss) -> Stretch<Sale> {
  order = loss.margin.order
  sale = Sale {
    items: order.quantity,
    paid: order.paid().units,
    paid_back: order.paid_back().units,
    cost: loss.margin.cost.units,
  }

  Stretch { start: loss.span.start, end: loss.span.end, value: sale }
}

fn expect_audit(plan: Show, product: Product) {
  (checked, expected) = (audit(plan, product), model.night(plan, product))
  expect checked.prices.map(entry => entry?.units) == expected.prices
  expect checked.costs.map(entry => entry?.units) == expected.costs
  expect checked.lowest.map(it => (it.price_each().units, Int(it.bought_at))) == expected.lowest
  expect checked.worst.map(it => (it.amount.units, Int(it.order.bought_at))) == expected.worst
  expect checked.losses.map(as_modeled) == expected.losses
  expect checked.losses.map(it => it.margin.amount.units)
    == expected.losses.map(it => it.value.kept())

  var false_claims = List<Stretch<Int?>>(), true_claims = List<(Int, Int)>()
  for run in checked.verdicts {
    (start, end) = (Int(run.span.start), Int(run.span.end))
    match run.value {
      :holds => true_claims.push((start, end))
      :beaten(best) => false_claims.push(Stretch { start, end, value: some(best.units) })
      :not_on_sale => false_claims.push(Stretch { start, end, value: none })
    }
  }

  expect false_claims == expected.false_claims
  expect true_claims == expected.true_claims.map(it => (it.start, it.end))
  expect checked.true_claims.map(
    it => it.warning.map(late => (late.price_each().units, Int(late.bought_at)))
  ) == expected.true_claims.map(it => model.warning(plan, product, it))
}

test "the audit agrees with the model in every minute" (seed: u64) {
  set_time_limit(120s)
  for plan in [random_show(seed), bulk_show(seed)].flat_map(it => [it, with_ticks(it, seed)]) {
    for product in plan.products { expect_audit(plan, product) }
  }
}
