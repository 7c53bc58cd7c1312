// Reads the desk's figures back on random shows, and compares them with the slow model's.
import test_tabs { css }
import ../helpers { open_show }
import ../rules/clock
import ../rules/edits
import ../rules/model { model_price, random_show }
import ../rules/money { Currency, Money }
import ../rules/show { Boast, Clip, Show }
import ../rules/span { Span }

with test_tabs

// The model's clips may name a second product that isn't in the show, which the page would refuse.
fn lamp_show(seed: u64) -> Show {
  var plan = random_show(seed)
  edits.remove_product(edit plan, 2)
  plan
}

fn dollars(cents: Int) -> Text { Currency.dollar.format(Money.units(cents)) }

test "each claim that holds gives the most that a newcomer pays during it" (seed: u64) {
  set_time_limit(120s)

  // The host claims all night, so the claim holds in each stretch that has the lowest price.
  var plan = lamp_show(seed)
  all_night = Span { start: 0, end: plan.length }
  plan.clips.push(Clip { id: 99, span: all_night, content: :boast(Boast { product: 1 }) })

  prices = List.filled_by(plan.length, now => model_price(plan, 0, now))
  lowest = prices.filter_map(price => price).min() else return
  var expected = List<Text>(), most = lowest, warning = ""
  for now, price in prices {
    if price != lowest { continue }
    hers = model_price(plan, now, now) else panic("it's on sale")
    if hers > most {
      most = hers
      warning = " A viewer who only joins at {clock.format(now)} pays {dollars(hers)}."
    }

    if now + 1 == prices.size or prices[now + 1] != lowest {
      expected.push("Nobody pays less than {dollars(lowest)} tonight.{warning}")
      (most, warning) = (lowest, "")
    }
  }

  expect open_show(plan).texts(css(".topic-true_claim .finding p")) == expected
}
