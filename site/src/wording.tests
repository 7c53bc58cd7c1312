// Puts the slow model's answers into the words that the page should use, with none of its code.
import ./rules/coupon { Coupon }
import ./rules/model { Night, Order }
import ./rules/show { Product, Show }

pub const orders_note = "Each order here is for one product, up to its limit per order. A viewer "
  + "who buys more, or mixes products, could reach a minimum spend and pay less for each, and that "
  + "isn't checked."

pub fn money(plan: Show, cents: Int) -> Text {
  if cents < 0 { return "−{money(plan, -cents)}" }
  "{plan.currency.symbol}{whole(cents / 100)}.{cents / 10 % 10}{cents % 10}"
}

fn whole(number: Int) -> Text {
  if number < 1000 { "{number}" } else { "{whole(number / 1000)},{(number % 1000).zero_pad(3)}" }
}

// The price of one item in an order for this many.
pub fn price_each(plan: Show, cents: Int, items: Int) -> Text {
  if items == 1 { money(plan, cents) } else { "{money(plan, cents)} each" }
}

pub fn short_money(plan: Show, cents: Int) -> Text {
  if cents % 100 == 0 { "{plan.currency.symbol}{whole(cents / 100)}" } else { money(plan, cents) }
}

pub fn time(plan: Show, minute: Int) -> Text {
  of_day = plan.starts_at + minute
  "{(of_day / 60 % 24).zero_pad(2)}:{(of_day % 60).zero_pad(2)}"
}

pub fn lowest(plan: Show, night: Night) -> Text? {
  (cents, now) = try night.lowest
  price_each(plan, cents, model.best_items(plan, night.product, 0, now))
}

pub fn join_by(order: Order) -> Int { order.savings.map(it => it.0.claimed).min() else order.now }

pub fn route(plan: Show, order: Order) -> List<Text> {
  var steps: List<Text> = ["Join by {time(plan, join_by(order))}"]
  for minute in 0..=order.now {
    for (held, _) in order.savings {
      if held.claimed == minute {
        steps.push("Claim {held.coupon.name} at {time(plan, minute)}")
      }
    }
  }

  number: Text = if order.items == 1 { "" } else { " {order.items}" }
  steps + ["Buy{number} at {time(plan, order.now)} for {money(plan, order.paid)}"]
}

pub fn discount(plan: Show, coupon: Coupon) -> Text {
  match coupon.discount {
    :amount(amount) => "{short_money(plan, amount.units)} off"
    :percent(rate, _) => "{rate}% off"
  }
}

pub fn receipt(plan: Show, product: Product, order: Order) -> List<Text> {
  (items, list_price) = (order.items, product.list_price.units)
  title: Text = if items == 1 { product.name } else { "{product.name} × {items}" }
  var lines: List<Text> = ["{title} {money(plan, items * list_price)}"]
  if order.shelf != list_price {
    cut = money(plan, items * (order.shelf - list_price))
    lines.push("⚡ Flash price Now {price_each(plan, order.shelf, items)} {cut}")
  }

  for (held, saved) in order.savings {
    detail = "{discount(plan, held.coupon)}, claimed {time(plan, held.claimed)}"
    lines.push("🎟️ {held.coupon.name} {detail} {money(plan, -saved)}")
  }

  for (name, _) in model.gifts(plan, product, order.now) { lines.push("🎁 {name} Free") }
  lines.push("She pays {money(plan, order.paid)}")
  if items > 1 { lines.push(price_each(plan, order.price_each(), items)) }
  lines
}

// The names and amounts under the phone.
pub fn backstage(plan: Show, product: Product, order: Order) -> List<Text> {
  (cost, back) = (model.cost(plan, product, order.items, order.now), order.paid_back())
  kept = order.paid + back - cost
  var lines: List<Text> = if back > 0 { ["Paid back to you", money(plan, back)] } else { [] }
  lines.append(["Costs you, with gifts", money(plan, cost)])
  lines.append([if kept < 0 { "You lose" } else { "You keep" }, money(plan, kept.abs())])
  lines
}
