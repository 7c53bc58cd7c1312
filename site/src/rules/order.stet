// What a viewer buys, and the sums on it.
import ./money { Money, Price, Total, per_item }
import ./receipt { Step, cents_back }
import ./show { Quantity }
import ./span { Minute }

// A coupon on a receipt, and when the viewer claimed it.
pub data Line { claimed_at: Minute, step: Step }

// An order for one product, with all that it takes to repeat it. The shelf price is one item's.
pub data Order { bought_at: Minute, quantity: Quantity, shelf_price: Price, lines: List<Line> }

// What the items come to before any coupon.
pub fn Order.subtotal(self) -> Total {
  claim result.units == @shelf_price.units * @quantity

  @shelf_price * @quantity
}

pub fn Order.paid(self) -> Total {
  claim result == if @lines.size == 0 { @subtotal() } else { @lines[@lines.size - 1].step.after }

  @lines.last()?.step.after else @subtotal()
}

pub fn Order.price_each(self) -> Money {
  claim (result.units - 1) * @quantity < @paid().units <= result.units * @quantity

  per_item(@paid(), @quantity)
}

// What the shop gets back for the order's ticked coupons.
pub fn Order.paid_back(self) -> Money {
  claim result.units == @cents_back()

  @lines.sum(line => line.step.paid_back())
}

pub spec fn Order.cents_back(self) -> Int { @lines.sum(line => cents_back(line.step)) }

// All that the shop gets for the order.
pub fn Order.takings(self) -> Money {
  claim result.units == @cents_taken()

  @paid_back() + @paid()
}

pub spec fn Order.cents_taken(self) -> Int { @paid().units + @cents_back() }

pub fn Order.uses(self, drop: Int) -> Bool { @lines.any(line => line.step.drop.id == drop) }

// The last minute at which a viewer can join and still make this order.
pub fn Order.join_by(self) -> Minute {
  claim result <= @bought_at and every line in @lines { result <= line.claimed_at }
  claim result == @bought_at or any line in @lines { result == line.claimed_at }

  var earliest = @bought_at
  for line in @lines { earliest = min(earliest, line.claimed_at) }
  earliest
}
