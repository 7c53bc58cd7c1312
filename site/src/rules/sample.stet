// The show that a first visit opens. It has the mistakes that a real one would: coupons that
// outlive the segment that they were meant for, and a flash price that undercuts a minimum spend.
import ./coupon { Coupon }
import ./show { Boast, Clip, Content, Flash, Gift, Product, Segment, Show }
import ./span { Minute, Span }
import ./stacking { Stacking }

pub const serum = Product { id: 1, name: "Dew Serum", emoji: "🧴", list_price: 49, cost: 24 }
pub const headphones = Product { id: 2, name: "Headphones", emoji: "🎧", list_price: 129, cost: 78 }

pub const espresso = Product {
  id: 3,
  name: "Espresso Maker",
  emoji: "☕",
  list_price: 199,
  cost: 128,
}

pub const sneakers = Product { id: 4, name: "Sneakers", emoji: "👟", list_price: 89, cost: 46 }

const welcome = Coupon {
  name: "Welcome",
  kind: :shop,
  discount: :amount(5),
  min_spend: 30,
  valid_for: 40,
}

const early_bird = Coupon {
  name: "Early bird",
  kind: :platform,
  discount: :percent(15, some(20)),
  valid_for: 25,
}

const audio_deal = Coupon {
  name: "Audio deal",
  kind: :brand,
  discount: :amount(10),
  valid_for: 15,
  product: headphones.id,
}

const big_spender = Coupon {
  name: "Big spender",
  kind: :shop,
  discount: :amount(40),
  min_spend: 180,
  valid_for: 40,
}

const thank_you = Coupon {
  name: "Thank you",
  kind: :fan,
  discount: :percent(10, none),
  valid_for: 15,
}

fn clip(id: Int, start: Minute, end: Minute, content: Content) -> Clip {
  Clip { id, span: Span { start, end }, content }
}

pub const friday_night = Show {
  title: "Friday Night Finds",
  starts_at: 20 * 60,
  length: 90,
  stacking: Stacking { clashes: [(:brand, :fan), (:platform, :fan)] },
  products: [serum, headphones, espresso, sneakers],
  clips: [
    clip(1, 0, 20, :segment(Segment { product: serum.id })),
    clip(2, 20, 45, :segment(Segment { product: headphones.id })),
    clip(3, 45, 70, :segment(Segment { product: espresso.id })),
    clip(4, 70, 90, :segment(Segment { product: sneakers.id })),
    clip(5, 8, 18, :flash(Flash { product: serum.id, price: 39 })),
    clip(6, 32, 42, :flash(Flash { product: headphones.id, price: 99 })),
    clip(7, 56, 66, :flash(Flash { product: espresso.id, price: 169 })),
    clip(8, 76, 86, :flash(Flash { product: sneakers.id, price: 69 })),
    clip(9, 2, 7, :coupon(welcome)),
    clip(10, 12, 16, :coupon(early_bird)),
    clip(11, 24, 28, :coupon(audio_deal)),
    clip(12, 48, 52, :coupon(big_spender)),
    clip(13, 68, 73, :coupon(thank_you)),
    clip(14, 6, 18, :gift(Gift { product: serum.id, name: "Face mask", cost: 3.50 })),
    clip(15, 36, 48, :gift(Gift { product: headphones.id, name: "Travel case", cost: 6 })),
    clip(16, 60, 75, :gift(Gift { product: espresso.id, name: "Bean grinder", cost: 18 })),
    clip(17, 9, 18, :boast(Boast { product: serum.id })),
    clip(18, 32, 40, :boast(Boast { product: headphones.id })),
    clip(19, 57, 65, :boast(Boast { product: espresso.id })),
    clip(20, 77, 85, :boast(Boast { product: sneakers.id })),
  ],
}
