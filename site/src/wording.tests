// Puts the slow model's answers into the words that the page should use, with none of its code.
import ./rules/model { Order }
import ./rules/show { Show }

pub const orders_note = "Each order here is for one product, up to its limit per order. A viewer "
  + "who buys more, or mixes products, could reach a minimum spend and pay less for each, and that "
  + "isn't checked."

pub fn money(plan: Show, cents: Int) -> Text {
  if cents < 0 { return "−{money(plan, -cents)}" }
  "{plan.currency.symbol}{cents / 100}.{cents / 10 % 10}{cents % 10}"
}

pub fn short_money(plan: Show, cents: Int) -> Text {
  if cents % 100 == 0 { "{plan.currency.symbol}{cents / 100}" } else { money(plan, cents) }
}

pub fn time(plan: Show, minute: Int) -> Text {
  of_day = plan.starts_at + minute
  "{(of_day / 60 % 24).zero_pad(2)}:{(of_day % 60).zero_pad(2)}"
}

fn join_by(order: Order) -> Int { order.savings.map(it => it.0.claimed).min() else order.now }

pub fn route(plan: Show, order: Order) -> List<Text> {
  var steps: List<Text> = ["Join by {time(plan, join_by(order))}"]
  for minute in 0..=order.now {
    for (held, _) in order.savings {
      if held.claimed == minute {
        steps.push("Claim {held.coupon.name} at {time(plan, minute)}")
      }
    }
  }

  steps + ["Buy at {time(plan, order.now)} for {money(plan, order.paid)}"]
}
