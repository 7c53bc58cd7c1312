// The checkout, with each discount in the order that it's applied.
import ../names { Name, Phrase, Words }
import ../rules/money { Money }
import ../rules/order { Order }
import ../rules/show { Product }
import ../state/notation
import ../state/plan
import ../words

pub view Receipt(product: Product, order: Order) {
  live is_several = order.quantity > 1
  live full_price = product.list_price * order.quantity

  <ul class="receipt">
    <li class="item">
      <span>
        <Name name={product.name}/>
        if @is_several { " × {order.quantity}" }
      </span>
      " "<b>{notation.money(@full_price)}</b>
    </li>
    if order.shelf_price < product.list_price {
      <Saving
        what={Phrase("⚡ Flash price")}
        detail="Now {notation.money(order.shelf_price)}{words.each(order)}"
        amount={@full_price - order.subtotal()}
      />
    }
    for line in order.lines key line.step.drop.id {
      coupon = line.step.drop.coupon
      <Saving
        what={Phrase("🎟️ ", name: coupon.name)}
        detail="{words.discount(plan.show.currency, coupon.discount)}, claimed {notation.time(line.claimed_at)}"
        amount={line.step.before - line.step.after}
      />
    }
    for i, gift in plan.show.gifts(product, order.bought_at) key i {
      <li><span>"🎁 "<Name name={gift.name}/></span>" "<b>"Free"</b></li>
    }
    <li class="total"><span>"She pays"</span>" "<b>{notation.money(order.paid())}</b></li>
    if @is_several {
      <li class="each">"{notation.money(order.price_each())} each"</li>
    }
  </ul>
}

view Saving(what: Phrase, detail: Str, amount: Money) {
  <li class="saving">
    <span><Words phrase={what}/>" "<small>{detail}</small></span>" "
    <b>"−{notation.money(amount)}"</b>
  </li>
}
