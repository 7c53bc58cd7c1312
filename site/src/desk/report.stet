// Puts the findings into words, each with any order that backs it up.
import ../names { Phrase }
import ../rules/audit { Audit }
import ../rules/losses { Loss }
import ../rules/order { Order }
import ../rules/runs { Run }
import ../rules/show { Clip, Product }
import ../rules/span { Span }
import ../rules/true_claims { TrueClaim }
import ../rules/verdicts { Verdict }
import ../state/notation { money, time, times }
import ../state/plan
import ../words

// A topic with no `if_none` is left out of the copy when it's empty.
pub table Topic | heading: Str                   | if_none: Str? {
  loss          | "Prices below cost"            | "No viewer can pay less than an order costs you."
  false_claim   | "False claims"                 | "No claim of tonight's lowest price is false."
  idle_flash    | "Flash prices that do nothing" | none
  true_claim    | "Claims that hold"             | "There are none."
}

pub data Finding {
  topic: Topic,
  product: Product,
  span: Span,
  text: Text,
  evidence: Order?,
  // An idle flash has its clip's id, since two of one product's can start in the same minute.
  clip: Int? = none,
}

pub const orders_note = "Each order here is for one product, up to its limit per order. A viewer "
  + "who buys more, or mixes products, could reach a minimum spend and pay less for each, and that "
  + "isn't checked."

pub live needs_orders_note = plan.show.drops().any(drop => drop.coupon.min_spend > 0)

live audited = plan.audits.flat_map(checked => {
  checked.losses.map(loss => describe_loss(checked.product, loss))
    + checked.verdicts.filter_map(run => describe_false_claim(checked, run))
    + checked.true_claims.map(found => describe_true_claim(checked.product, found))
})

live idle_flashes = plan.show.clips.filter_map(clip => describe_idle_flash(clip))

// Everything that was found, in the order of the show.
pub live findings = (@audited + @idle_flashes).sorted_by(finding => finding.span.start)

pub fn about(topic: Topic) -> List<Finding> { @findings.filter(finding => finding.topic == topic) }

// What's said of a topic that has no findings.
pub fn all_clear(topic: Topic) -> Text? {
  text = try topic.if_none
  if topic is :loss and plan.show.drops().any(drop => drop.coupon.is_paid_back) {
    return "{text} What's paid back to you counts as paid."
  }

  text
}

fn describe_loss(product: Product, loss: Loss) -> Finding {
  margin = loss.margin
  order = margin.order
  gifts = plan.show.gifts(product, loss.span.start)
  cost = if gifts.is_empty() { money(margin.cost) } else { "{money(margin.cost)} with gifts" }
  var paid = money(order.paid())
  if order.paid_back() > 0 { paid.add(" plus {money(order.paid_back())} paid back") }
  sale = if order.quantity == 1 {
    "It sells for {paid} and costs"
  } else {
    "{order.quantity} sell for {paid} and cost"
  }

  text = "{sale} {cost}, so you lose {money(-margin.amount)} an order."
  Finding { topic: :loss, product, span: loss.span, text, evidence: order }
}

fn price_each(order: Order) -> Text { money(order.price_each()) + words.each(order) }

fn describe_false_claim(checked: Audit, run: Run<Verdict>) -> Finding? {
  (product, span) = (checked.product, run.span)
  text = match run.value {
    :holds => return none
    :not_on_sale => "The host calls it tonight's lowest, but it isn't on sale."
    :beaten(price) => {
      lowest = checked.lowest else panic("a price is beaten by an order")
      cheaper = "{price_each(lowest)} at {time(lowest.bought_at)}"
      "The host calls {money(price)} tonight's lowest, but a viewer can pay {cheaper}."
    }
  }

  Finding { topic: :false_claim, product, span, text, evidence: checked.lowest }
}

fn describe_true_claim(product: Product, found: TrueClaim) -> Finding {
  var text = "Nobody pays less than {price_each(found.best)} tonight."
  if found.warning is some(late) {
    text.add(" A viewer who only joins at {time(late.bought_at)} pays {price_each(late)}.")
  }

  Finding { topic: :true_claim, product, span: found.span, text, evidence: found.best }
}

fn describe_idle_flash(clip: Clip) -> Finding? {
  :flash(flash) = clip.content else return none
  if not plan.show.is_idle_flash(clip.content) { return none }
  product = plan.show.product(flash.product) else panic("an idle flash has a product")
  text = "The flash price of {money(flash.price)} isn't under the list price of "
    + "{money(product.list_price)}, so it does nothing."
  Finding { topic: :idle_flash, product, span: clip.span, text, evidence: none, clip: clip.id }
}

// What a viewer does to make an order, from first to last.
pub fn route(order: Order) -> List<Phrase> {
  var steps: List<Phrase> = [Phrase("Join by {time(order.join_by())}")]
  for line in order.lines.sorted_by(line => line.claimed_at) {
    steps.push(
      Phrase("Claim ", name: line.step.drop.coupon.name, after: " at {time(line.claimed_at)}")
    )
  }

  buy: Text = if order.quantity == 1 { "Buy" } else { "Buy {order.quantity}" }
  steps.push(Phrase("{buy} at {time(order.bought_at)} for {money(order.paid())}"))
  steps
}

// The findings as plain text, to send to the host.
pub fn as_text() -> Text {
  var lines: List<Text> = [plan.show.title]
  if @needs_orders_note { lines.push(orders_note) }
  for topic in Topic.all {
    if about(topic).is_empty() and topic.if_none is none { continue }
    lines.push("\n{topic.heading}")
    if about(topic).is_empty() and all_clear(topic) is some(text) { lines.push(text) }
    for finding in about(topic) {
      lines.push("- {finding.product.name}, {times(finding.span)}. {finding.text}")
      if finding.evidence is some(order) {
        lines.push("  {route(order).map(step => step.plain()).join(" > ")}")
      }
    }
  }

  lines.join("\n")
}
