// Which coupons go together, and the way to spend a viewer's that's cheapest for her, or dearest
// for the shop.
import json { Json }
import ./coupon { Drop, Kind }
import ./money { Money, Total }

pub type Order = List<Kind>
  where it.size == Kind.all.size and Kind.all.all(kind => it.has(kind)),
    "must name each kind of coupon once"

// The show's stated order of discounts, and the pairs of kinds that can't share a checkout.
pub data Stacking {
  order: Order = [:brand, :shop, :platform, :fan],
  clashes: List<(Kind, Kind)> = [],
}

Stacking is Json

pub fn Stacking.combines(self, a: Kind, b: Kind) -> Bool {
  claim result == (a != b and not @clashes.has((a, b)) and not @clashes.has((b, a)))

  a != b and not @clashes.any(pair => pair == (a, b) or pair == (b, a))
}

pub fn Stacking.set_combines(edit self, a: Kind, b: Kind, combines: Bool) {
  claim @order == old @order and every first: Kind {
    every second: Kind {
      is_this_pair = first != second and ((first, second) == (a, b) or (first, second) == (b, a))
      @combines(first, second)
        == if is_this_pair { combines } else { (old self).combines(first, second) }
    }
  }

  @clashes.retain(pair => pair != (a, b) and pair != (b, a))
  if not combines { @clashes.push((a, b)) }
}

// Whether one checkout can apply a coupon of the kind `later` after one of the kind `earlier`.
pub fn Stacking.allows(self, earlier: Kind, later: Kind) -> Bool {
  claim result == (@combines(earlier, later) and @rank(earlier) < @rank(later))

  @rank(earlier) < @rank(later) and @combines(earlier, later)
}

pub fn Stacking.rank(self, kind: Kind) -> Size {
  claim result < @order.size and @order[result] == kind

  @order.find(kind) else panic("the order names every kind")
}

// One line of a receipt: a coupon, and the price before and after it.
pub data Step { drop: Drop, before: Total, after: Total }

// The shop gets back all that a ticked coupon took off, and nothing for any other.
pub spec fn cents_back(step: Step) -> Int {
  if not step.drop.coupon.is_paid_back { return 0 }
  step.before.units - step.after.units
}

pub fn Step.paid_back(self) -> Money {
  claim result.units == cents_back(self)

  if @drop.coupon.is_paid_back { @before - @after } else { 0 }
}

pub fn total(price: Total, steps: [Step]) -> Total { steps.last()?.after else price }

// Whether the till would print these steps for an order at this price. Each coupon works on what
// the one before it left, its minimum spend is met, and every two of them are allowed together,
// in this order.
pub spec fn is_receipt(stacking: Stacking, price: Total, steps: [Step]) -> Bool {
  (every i, step in steps {
    step.before == (if i == 0 { price } else { steps[i - 1].after })
      and step.before >= step.drop.coupon.min_spend
      and step.after == step.drop.coupon.discount.apply(step.before)
  })
    and every later in 0..steps.size {
      every earlier in 0..later {
        stacking.allows(steps[earlier].drop.coupon.kind, steps[later].drop.coupon.kind)
      }
    }
}

// A coupon never costs the shop extra by being paid back, and never earns it more than the price.
pub proof fn paid_back_is_bounded(stacking: Stacking, price: Total, steps: [Step]) {
  require is_receipt(stacking, price, steps)
  claim 0 <= steps.sum(step => cents_back(step)) <= price.units - total(price, steps).units

  if steps.size > 0 { paid_back_is_bounded(stacking, steps[0].after, steps[1..]) }
}

pub spec fn is_paid_from(wallet: [Drop], steps: [Step]) -> Bool {
  every step in steps { wallet.has(step.drop) }
}

// What a search brings as low as it can: what the viewer pays, or that and what's paid back.
pub type Aim = payment | takings

pub spec fn aimed_cents(aim: Aim, price: Total, steps: [Step]) -> Int {
  total(price, steps).units + if aim is :takings { steps.sum(step => cents_back(step)) } else { 0 }
}

fn Aim.amount(self, price: Total, steps: [Step]) -> Money {
  claim result.units == aimed_cents(self, price, steps)

  match self {
    :payment => total(price, steps)
    :takings => steps.sum(step => step.paid_back()) + total(price, steps)
  }
}

// The lower amount comes first, and then the lower total.
pub spec fn is_as_low(aim: Aim, price: Total, steps: [Step], rival: [Step]) -> Bool {
  (ours, theirs) = (aimed_cents(aim, price, steps), aimed_cents(aim, price, rival))
  ours < theirs or (ours == theirs and total(price, steps) <= total(price, rival))
}

// Whether the wallet can pay this receipt, and can pay none that comes to less.
pub spec fn is_cheapest(
  aim: Aim,
  stacking: Stacking,
  price: Total,
  wallet: [Drop],
  steps: [Step],
) -> Bool {
  is_receipt(stacking, price, steps) and is_paid_from(wallet, steps) and every rival: List<Step> {
    if is_receipt(stacking, price, rival) and is_paid_from(wallet, rival) {
      is_as_low(aim, price, steps, rival)
    }
  }
}

// Tries every receipt that the wallet allows. Taking the best coupon first wouldn't do, since it
// may bring the price under the minimum spend of a better one.
fn cheapest(aim: Aim, stacking: Stacking, price: Total, wallet: [Drop]) -> List<Step> {
  claim is_cheapest(aim, stacking, price, wallet, result)

  var best = List<Step>(), least: Money = price
  for at, drop in wallet {
    invariant is_receipt(stacking, price, best) and is_paid_from(wallet, best)
    invariant least.units == aimed_cents(aim, price, best) and total(price, best) <= least <= price
    invariant every rival: List<Step> {
      if is_receipt(stacking, price, rival)
          and is_paid_from(wallet, rival)
          and rival.size > 0
          and wallet[..at].has(rival[0].drop) {
        is_as_low(aim, price, best, rival)
      }
    }

    if price < drop.coupon.min_spend { continue }
    first = Step { drop, before: price, after: drop.coupon.discount.apply(price) }
    others = wallet.filter(other => stacking.allows(drop.coupon.kind, other.coupon.kind))
    rest = cheapest(aim, stacking, first.after, others)
    proof paid_back_is_bounded(stacking, first.after, rest)
    amount = aim.amount(first.after, rest) + if aim is :takings { first.paid_back() } else { 0 }

    // The rest of any receipt that starts with this coupon is among those that were just searched.
    prove every rival: List<Step> {
      if is_receipt(stacking, price, rival)
          and is_paid_from(wallet, rival)
          and rival.size > 0
          and rival[0].drop == drop {
        theirs = aimed_cents(aim, price, rival)
        amount.units < theirs
          or (amount.units == theirs and total(first.after, rest) <= total(price, rival))
      }
    } by {
      prove is_receipt(stacking, first.after, rival[1..])
      prove is_paid_from(others, rival[1..])
      prove rival.sum(step => cents_back(step))
        == cents_back(first) + rival[1..].sum(step => cents_back(step))
    }

    // Of two receipts with the same total, the shorter is easier to explain.
    if (amount, total(first.after, rest), rest.size + 1) < (least, total(price, best), best.size) {
      (best, least) = ([first] + rest, amount)
    }
  }

  best
}

pub spec fn are_cheapest(
  aim: Aim,
  stacking: Stacking,
  prices: [Total],
  wallet: [Drop],
  receipts: [List<Step>],
) -> Bool {
  receipts.size == prices.size
    and every at, steps in receipts { is_cheapest(aim, stacking, prices[at], wallet, steps) }
}

// Remembers its last search, since most minutes offer just what the one before did.
pub type Till {
  pub readonly aim: Aim,
  pub readonly stacking: Stacking,
  prices: List<Total>,
  wallet: List<Drop>,
  receipts: List<List<Step>>,
}
  claim are_cheapest(@aim, @stacking, @prices, @wallet, @receipts)

pub fn Till.new(aim: Aim, stacking: Stacking) -> Till {
  Till { aim, stacking, prices: [], wallet: [], receipts: [] }
}

// Gives a receipt for each of the prices, as if each were her only order.
pub fn Till.ring_up(edit self, prices: [Total], wallet: [Drop]) -> List<List<Step>> {
  claim are_cheapest(@aim, @stacking, prices, wallet, result)
  claim @aim == old @aim and @stacking == old @stacking

  if prices != @prices or wallet != @wallet {
    receipts = prices.map(price => cheapest(@aim, @stacking, price, wallet))
    (@receipts, @prices, @wallet) = (receipts, prices, wallet)
  }

  @receipts
}
