// Coupons that are applied to a price, one after another.
import ./coupon { Drop }
import ./money { Money, Total }
import ./stacking { Stacking }

// One line of a receipt: a coupon, and the price before and after it.
pub data Step { drop: Drop, before: Total, after: Total }

// The shop gets back all that a ticked coupon took off, and nothing for any other.
pub spec fn cents_back(step: Step) -> Int {
  if not step.drop.coupon.is_paid_back { return 0 }
  step.before.units - step.after.units
}

pub fn Step.paid_back(self) -> Money {
  claim result.units == cents_back(self)

  if @drop.coupon.is_paid_back { @before - @after } else { 0 }
}

pub fn total(price: Total, steps: [Step]) -> Total { steps.last()?.after else price }

// Whether the till would print these steps for an order at this price. Each coupon works on what
// the one before it left, its minimum spend is met, and every two of them are allowed together,
// in this order.
pub spec fn is_receipt(stacking: Stacking, price: Total, steps: [Step]) -> Bool {
  (every i, step in steps {
    step.before == (if i == 0 { price } else { steps[i - 1].after })
      and step.before >= step.drop.coupon.min_spend
      and step.after == step.drop.coupon.discount.apply(step.before)
  })
    and every later in 0..steps.size {
      every earlier in 0..later {
        stacking.allows(steps[earlier].drop.coupon.kind, steps[later].drop.coupon.kind)
      }
    }
}

// A coupon never costs the shop extra by being paid back, and never earns it more than the price.
pub proof fn paid_back_is_bounded(stacking: Stacking, price: Total, steps: [Step]) {
  require is_receipt(stacking, price, steps)
  claim 0 <= steps.sum(step => cents_back(step)) <= price.units - total(price, steps).units

  if steps.size > 0 { paid_back_is_bounded(stacking, steps[0].after, steps[1..]) }
}
