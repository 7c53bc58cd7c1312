// Every coupon that has been dropped so far, and why it is or isn't on her receipt.
import ../names { Name, Phrase, Words }
import ../rules/coupon { Coupon, Drop }
import ../rules/money { Total }
import ../rules/order { Order }
import ../rules/show { Product }
import ../state/notation
import ../state/plan
import ../state/rehearsal
import ../words

pub view Wallet(product: Product, order: Order?) {
  live dropped = plan.show.drops()
    .filter(drop => drop.span.start <= rehearsal.now)
    .sorted_by(drop => {
      (drop.standing(rehearsal.joined, rehearsal.now) is not :held, drop.span.start)
    })

  <h2>"Her coupons"</h2>
  if @dropped.is_empty() { <p>"None has been dropped yet."</p> }
  <ul class="wallet">
    for drop in @dropped {
      is_held = drop.standing(rehearsal.joined, rehearsal.now) is :held
      <li class.held={is_held}>
        <b><Name name={drop.coupon.name}/></b>" "
        <span class="status-text">{status(drop)}</span>" "
        <small>
          {words.terms(plan.show.currency, drop.coupon)}
          if is_held and order is some(best) {
            " · "<Words phrase={outcome(drop, product, best)}/>
          }
        </small>
      </li>
    }
  </ul>
}

fn status(drop: Drop) -> Text {
  match drop.standing(rehearsal.joined, rehearsal.now) {
    :upcoming => "Not yet"
    :missed => "Gone before she joined"
    :held if drop.span.has(rehearsal.now) => "On screen now"
    :held => "{drop.expiry() - rehearsal.now} min left"
    :expired => "Expired {notation.time(drop.expiry())}"
  }
}

// Says what became of a coupon that she holds.
fn outcome(drop: Drop, product: Product, order: Order) -> Phrase {
  if order.uses(drop.id) { return Phrase("Used") }
  coupon = drop.coupon
  if not coupon.covers(product.id) { return Phrase("For another product") }
  if order.shelf_price < product.list_price and not coupon.works_on_flash {
    return Phrase("Not on flash prices")
  }

  if order.subtotal() < coupon.min_spend { return Phrase("Price too low") }
  if rival(coupon, order) is some(used) { return Phrase("Doesn't combine with ", name: used.name) }

  if price_at_turn(coupon, order) < coupon.min_spend {
    return Phrase("Price too low after earlier discounts")
  }

  Phrase(if rehearsal.is_cheapest { "Wouldn't lower her price" } else { "Not used" })
}

// What's left to pay where this coupon would come on the receipt.
fn price_at_turn(coupon: Coupon, order: Order) -> Total {
  stacking = plan.show.stacking
  previous = order.lines.last_where(line => {
    stacking.rank(line.step.drop.coupon.kind) < stacking.rank(coupon.kind)
  })

  previous?.step.after else order.subtotal()
}

fn rival(coupon: Coupon, order: Order) -> Coupon? {
  used = order.lines.map(line => line.step.drop.coupon)
  used.first_where(other => not plan.show.stacking.combines(coupon.kind, other.kind))
}
