// Finds the way to spend a viewer's coupons that's cheapest for her, or dearest for the shop.
import ./coupon { Drop }
import ./money { Money, Total }
import ./receipt { Step, cents_back, is_receipt, paid_back_is_bounded, total }
import ./stacking { Stacking }

pub spec fn is_paid_from(wallet: [Drop], steps: [Step]) -> Bool {
  every step in steps { wallet.has(step.drop) }
}

// What a search brings as low as it can: what the viewer pays, or that and what's paid back.
pub type Aim = payment | takings

pub spec fn aimed_cents(aim: Aim, price: Total, steps: [Step]) -> Int {
  total(price, steps).units + if aim is :takings { steps.sum(step => cents_back(step)) } else { 0 }
}

fn Aim.amount(self, price: Total, steps: [Step]) -> Money {
  claim result.units == aimed_cents(self, price, steps)

  match self {
    :payment => total(price, steps)
    :takings => steps.sum(step => step.paid_back()) + total(price, steps)
  }
}

// The lower amount comes first, and then the lower total.
pub spec fn is_as_low(aim: Aim, price: Total, steps: [Step], rival: [Step]) -> Bool {
  (ours, theirs) = (aimed_cents(aim, price, steps), aimed_cents(aim, price, rival))
  ours < theirs or (ours == theirs and total(price, steps) <= total(price, rival))
}

// Whether the wallet can pay this receipt, and can pay none that's lower by the aim.
pub spec fn is_optimal(
  aim: Aim,
  stacking: Stacking,
  price: Total,
  wallet: [Drop],
  steps: [Step],
) -> Bool {
  is_receipt(stacking, price, steps) and is_paid_from(wallet, steps) and every rival: List<Step> {
    if is_receipt(stacking, price, rival) and is_paid_from(wallet, rival) {
      is_as_low(aim, price, steps, rival)
    }
  }
}

// Tries every receipt that the wallet allows. Taking the best coupon first wouldn't do, since it
// may bring the price under the minimum spend of a better one.
fn optimal_receipt(aim: Aim, stacking: Stacking, price: Total, wallet: [Drop]) -> List<Step> {
  claim is_optimal(aim, stacking, price, wallet, result)

  var best = List<Step>(), least: Money = price
  for at, drop in wallet {
    invariant is_receipt(stacking, price, best) and is_paid_from(wallet, best)
    invariant least.units == aimed_cents(aim, price, best) and total(price, best) <= least <= price
    invariant every rival: List<Step> {
      if is_receipt(stacking, price, rival)
          and is_paid_from(wallet, rival)
          and rival.size > 0
          and wallet[..at].has(rival[0].drop) {
        is_as_low(aim, price, best, rival)
      }
    }

    if price < drop.coupon.min_spend { continue }
    first = Step { drop, before: price, after: drop.coupon.discount.apply(price) }
    others = wallet.filter(other => stacking.allows(drop.coupon.kind, other.coupon.kind))
    rest = optimal_receipt(aim, stacking, first.after, others)
    proof paid_back_is_bounded(stacking, first.after, rest)
    amount = aim.amount(first.after, rest) + if aim is :takings { first.paid_back() } else { 0 }

    // The rest of any receipt that starts with this coupon is among those that were just searched.
    prove every rival: List<Step> {
      if is_receipt(stacking, price, rival)
          and is_paid_from(wallet, rival)
          and rival.size > 0
          and rival[0].drop == drop {
        theirs = aimed_cents(aim, price, rival)
        amount.units < theirs
          or (amount.units == theirs and total(first.after, rest) <= total(price, rival))
      }
    } by {
      prove is_receipt(stacking, first.after, rival[1..])
      prove is_paid_from(others, rival[1..])
      prove rival.sum(step => cents_back(step))
        == cents_back(first) + rival[1..].sum(step => cents_back(step))
    }

    // Of two receipts with the same total, the shorter is easier to explain.
    if (amount, total(first.after, rest), rest.size + 1) < (least, total(price, best), best.size) {
      (best, least) = ([first] + rest, amount)
    }
  }

  best
}

pub spec fn are_optimal(
  aim: Aim,
  stacking: Stacking,
  prices: [Total],
  wallet: [Drop],
  receipts: [List<Step>],
) -> Bool {
  receipts.size == prices.size
    and every at, steps in receipts { is_optimal(aim, stacking, prices[at], wallet, steps) }
}

// Remembers its last search, since most minutes offer just what the one before did.
pub type Till {
  pub readonly aim: Aim,
  pub readonly stacking: Stacking,
  prices: List<Total>,
  wallet: List<Drop>,
  receipts: List<List<Step>>,
}
  claim are_optimal(@aim, @stacking, @prices, @wallet, @receipts)

pub fn Till.new(aim: Aim, stacking: Stacking) -> Till {
  Till { aim, stacking, prices: [], wallet: [], receipts: [] }
}

// Gives a receipt for each of the prices, as if each were her only order.
pub fn Till.ring_up(edit self, prices: [Total], wallet: [Drop]) -> List<List<Step>> {
  claim are_optimal(@aim, @stacking, prices, wallet, result)
  claim @aim == old @aim and @stacking == old @stacking

  if prices != @prices or wallet != @wallet {
    receipts = prices.map(price => optimal_receipt(@aim, @stacking, price, wallet))
    (@receipts, @prices, @wallet) = (receipts, prices, wallet)
  }

  @receipts
}
