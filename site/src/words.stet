// How the page describes the things in a show.
import ./names { Phrase }
import ./rules/coupon { Coupon, Discount }
import ./rules/money { Currency }
import ./rules/order { Order }
import ./rules/show { Content, Show }

pub fn discount(currency: Currency, off: Discount) -> Text {
  match off {
    :amount(amount) => "{currency.format_short(amount)} off"
    :percent(rate, _) => "{rate}% off"
  }
}

// As in "15% off, up to $20, min. spend $100".
pub fn terms(currency: Currency, coupon: Coupon) -> Text {
  var text = discount(currency, coupon.discount)
  if coupon.discount is :percent(_, some(cap)) { text.add(", up to {currency.format_short(cap)}") }
  if coupon.min_spend > 0 {
    text.add(", min. spend {currency.format_short(coupon.min_spend)}")
  }

  text
}

// What follows a price for one of an order's items.
pub fn each(order: Order) -> Str {
  if order.quantity > 1 { " each" } else { "" }
}

// What's added to the words for a flash price that does nothing. Any other clip gets none.
pub fn mark(show: Show, content: Content, separator: Str) -> Text {
  if show.is_idle_flash(content) { "{separator}no effect" } else { "" }
}

// The few words that fit on a clip.
pub fn caption(show: Show, content: Content) -> Phrase {
  product = content.product().map(id => show.product(id)) else none
  picture = product.map(it => "{it.emoji} ") else ""
  match content {
    :segment(_) => Phrase(picture, name: product?.name else "")
    :flash(flash) =>
      Phrase(picture + show.currency.format_short(flash.price) + mark(show, content, " · "))
    :coupon(coupon) => {
      tick = if coupon.is_paid_back { " · paid back" } else { "" }
      Phrase(
        picture,
        name: coupon.name,
        after: " · {discount(show.currency, coupon.discount)}{tick}",
      )
    }
    :gift(gift) => Phrase(picture, name: gift.name)
    :boast(_) => Phrase("{picture}Lowest!")
  }
}

// A name that makes sense away from the clip's track.
pub fn name(show: Show, content: Content) -> Phrase {
  product = content.product().map(id => show.product(id)) else none
  product_name = product?.name else ""
  match content {
    :segment(_) => Phrase(name: product_name, after: " segment")
    :flash(_) => Phrase(name: product_name, after: " flash price")
    :coupon(coupon) => Phrase(name: coupon.name, after: " coupon")
    :gift(gift) => Phrase(name: gift.name, after: " gift")
    :boast(_) => Phrase(name: product_name, after: " claim")
  }
}

// All that a clip's caption has no room for.
pub fn details(show: Show, content: Content) -> Text {
  more = match content {
    :segment(segment) => if segment.stays_listed {
      "stays on sale after"
    } else {
      "on sale only now"
    }
    :flash(flash) => show.currency.format(flash.price) + mark(show, content, ", ")
    :coupon(coupon) =>
      "{coupon.kind.label}, {terms(show.currency, coupon)}, valid for {coupon.valid_for} min"
    :gift(gift) => "costs you {show.currency.format(gift.cost)}"
    :boast(_) => "“tonight's lowest price”"
  }

  "{name(show, content).marked()}: {more}"
}
