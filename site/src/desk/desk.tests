// Reads the desk's figures back on random shows, and compares them with the slow model's.
import test_tabs { css }
import ../helpers { open_show }
import ../rules/clock
import ../rules/model
import ../rules/money { Money }
import ../rules/random_shows { random_show }
import ../rules/show { Boast, Clip, Content }
import ../rules/span { Span }

with test_tabs

test "each claim that holds gives the most that a newcomer pays during it" (seed: u64) {
  set_time_limit(120s)

  // The host claims all night, so the claim holds in each stretch that has the lowest price.
  var plan = random_show(seed)
  all_night = Span { start: 0, end: plan.length }
  for product in plan.products {
    content: Content = :boast(Boast { product: product.id })
    plan.clips.push(Clip { id: 100 + product.id, span: all_night, content })
  }

  var expected = List<(Int, Text)>()
  for product in plan.products {
    for held in model.night(plan, product).true_claims {
      var text = "Nobody pays less than {plan.currency.format(Money.units(held.value))} tonight."
      if model.warning(plan, product, held) is some((cents, now)) {
        text.add(
          " A viewer who only joins at {clock.format(plan.starts_at + now)} pays {plan.currency.format(Money.units(cents))}."
        )
      }

      expected.push((held.start, text))
    }
  }

  expect open_show(plan).texts(css(".topic-true_claim .finding p"))
    == expected.sorted_by(it => it.0).map(it => it.1)
}
