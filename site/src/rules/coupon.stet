// What a coupon takes off a price, and when a viewer can hold it.
import json { Json }
import ./money { Money, Price, Total }
import ./span { Minute, Span, longest_show }

// An order takes at most one coupon of each kind.
pub table Kind | label: Str {
  brand        | "Brand"
  shop         | "Shop"
  platform     | "Platform"
  fan          | "Fan club"
}

pub type Percent = Int where 1 <= it <= 100
pub type Lifetime = Int where 1 <= it <= longest_show
pub type Discount = amount(Price) | percent(rate: Percent, cap: Price?)

pub data Coupon {
  name: Text,
  kind: Kind,
  discount: Discount,
  // This is compared with what's left to pay when the coupon's turn comes.
  min_spend: Price = 0,
  // A coupon that's valid for one minute has to be spent in the minute that it's claimed.
  valid_for: Lifetime,
  // The id of the one product that it's for, or none if it's for them all.
  product: Int? = none,
  works_on_flash: Bool = true,
  // Whether the shop gets back what it takes off an order.
  is_paid_back: Bool = false,
}

// A coupon, and the minutes in which it's on screen to be claimed.
pub data Drop { key id: Int, span: Span, coupon: Coupon }

Kind is Json
Discount is Json
Coupon is Json

// What's left of a price after the discount. A percentage is rounded down to a whole cent.
pub fn Discount.apply(self, price: Total) -> Total {
  spec saved = price.units - result.units
  claim match self {
    :amount(amount) => saved == min(amount.units, price.units)
    :percent(rate, cap) => {
      exact = price.units * rate
      is_rounded_down = saved * 100 <= exact < (saved + 1) * 100
      if cap is some(most) and most.units * 100 <= exact {
        saved == most.units
      } else {
        is_rounded_down
      }
    }
  }

  // A coupon never raises a price, and never has the shop pay the viewer.
  claim 0 <= result <= price

  match self {
    :amount(amount) => price - min(amount, price)
    :percent(rate, cap) => {
      share = Money.units(price.units * rate / 100)
      price - min(share, cap else share)
    }
  }
}

pub fn Coupon.covers(self, product: Int) -> Bool { @product is none or @product == product }

// Whether a viewer who joined at `joined` can claim the coupon at `claimed`, and still have it
// at `now`.
pub spec fn can_hold(drop: Drop, joined: Int, claimed: Int, now: Int) -> Bool {
  joined <= claimed <= now
    and drop.span.start <= claimed < drop.span.end
    and now < claimed + drop.coupon.valid_for
}

// The best minute to claim a coupon that's to be spent at `now`. That's the latest, since its
// clock starts at the claim.
pub fn Drop.best_claim(self, now: Minute) -> Minute { min(now, @span.end - 1) }

// The first minute in which nobody has this coupon any more. That may be after the show.
pub fn Drop.expiry(self) -> Int { @span.end - 1 + @coupon.valid_for }

pub type Standing = upcoming | missed | held | expired

// Where the coupon stands at `now`, for a viewer who joined at `joined` and claims at her best.
pub fn Drop.standing(self, joined: Minute, now: Minute) -> Standing {
  claim if result is :held { can_hold(self, joined, @best_claim(now), now) }
  claim every claimed: Int {
    if can_hold(self, joined, claimed, now) { result is :held }
  }

  // She never holds a coupon that was offered only before she joined.
  claim (result is :missed) == (@span.end <= joined)

  // It's still to come just if she can first claim it in a later minute.
  claim (result is :upcoming) == (now < max(@span.start, joined) < @span.end)

  if @span.end <= joined { return :missed }
  if now < max(@span.start, joined) { return :upcoming }
  if now < @expiry() { :held } else { :expired }
}
