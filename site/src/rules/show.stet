// A show's plan, and what it puts on the shelf in each minute.
import json { Json }
import ./coupon { Coupon, Drop }
import ./money { Currency, Money, Price }
import ./span { Span, longest_show }
import ./stacking { Stacking }

pub const shortest_show = 10
pub const minutes_a_day = 24 * 60
pub const largest_order = 10

pub type Length = Int where shortest_show <= it <= longest_show
pub type TimeOfDay = Int where 0 <= it < minutes_a_day
pub type Quantity = Int where 1 <= it <= largest_order

pub data Product {
  key id: Int,
  name: Text,
  emoji: Text,
  list_price: Price,
  cost: Price,
  // The most items that one order can have.
  limit: Quantity = 1,
}

// A product is on sale while the host presents it, and to the end of the show if it stays listed.
pub data Segment { product: Int, stays_listed: Bool = true }
pub data Flash { product: Int, price: Price }
pub data Gift { product: Int, name: Text, cost: Price }

// The host says that this is tonight's lowest price for the product. The page calls that a claim,
// but here that word is kept for claiming a coupon.
pub data Boast { product: Int }

pub type Content = segment(Segment) | flash(Flash) | coupon(Coupon) | gift(Gift) | boast(Boast)

// Anything that's placed on the timeline.
pub data Clip { key id: Int, span: Span, content: Content }

pub data Show {
  title: Text,
  starts_at: TimeOfDay,
  length: Length,
  currency: Currency = :dollar,
  stacking: Stacking = Stacking {},
  products: List<Product>,
  clips: List<Clip>,
}

Product is Json
Segment is Json
Flash is Json
Gift is Json
Boast is Json
Content is Json
Clip is Json
Show is Json

pub fn Show.is_on_sale(self, product: Product, minute: Int) -> Bool {
  claim result
    == (minute < @length and any clip in @clips {
      clip.span.start <= minute and match clip.content {
        :segment(Segment { product: id, stays_listed: true }) => id == product.id
        :segment(Segment { product: id, stays_listed: false }) =>
          id == product.id and minute < clip.span.end
        else => false
      }
    })

  minute < @length and @clips.any(clip => {
    clip.content is :segment(segment)
      and segment.product == product.id
      and (clip.span.has(minute) or (segment.stays_listed and clip.span.start <= minute))
  })
}

fn Clip.flash_price(self, product: Product, minute: Int) -> Price? {
  :flash(flash) = @content else return none
  if flash.product == product.id and @span.has(minute) { flash.price } else { none }
}

// The price before coupons: the lowest of the list price and the flash prices that are running.
pub fn Show.shelf_price(self, product: Product, minute: Int) -> Price {
  claim result <= product.list_price
  claim every clip in @clips {
    if clip.content is :flash(flash) and flash.product == product.id and clip.span.has(minute) {
      result <= flash.price
    }
  }

  claim result == product.list_price or any clip in @clips {
    clip.content == :flash(Flash { product: product.id, price: result }) and clip.span.has(minute)
  }

  var lowest = product.list_price
  for clip in @clips {
    if clip.flash_price(product, minute) is some(price) and price < lowest { lowest = price }
  }

  lowest
}

// Whether this is a flash price that does nothing, as it isn't under its product's list price. One
// that a lower flash covers doesn't count.
pub fn Show.is_idle_flash(self, content: Content) -> Bool {
  :flash(flash) = content else return false
  @product(flash.product) is some(product) and flash.price >= product.list_price
}

// Every one of these comes with an order that's placed in this minute.
pub fn Show.gifts(self, product: Product, minute: Int) -> List<Gift> {
  @clips.filter_map(clip => {
    :gift(gift) = clip.content else return none
    if gift.product == product.id and clip.span.has(minute) { some(gift) } else { none }
  })
}

// What one clip adds to the cost of an order that's placed in this minute.
spec fn gift_cents(clip: Clip, product: Product, minute: Int) -> Int {
  :gift(gift) = clip.content else return 0
  is_included = gift.product == product.id and clip.span.start <= minute < clip.span.end
  if is_included { gift.cost.units } else { 0 }
}

// What an order costs the shop: each item's cost, and each gift's once.
pub fn Show.cost(self, product: Product, quantity: Quantity, minute: Int) -> Money {
  claim result.units
    == product.cost.units * quantity + @clips.sum(clip => gift_cents(clip, product, minute))
  claim result >= product.cost

  product.cost * quantity + @gifts(product, minute).sum(gift => Money(gift.cost))
}

pub fn Show.has_boast(self, product: Product, minute: Int) -> Bool {
  claim result == any clip in @clips {
    clip.content is :boast(boast)
      and boast.product == product.id
      and clip.span.start <= minute < clip.span.end
  }

  @clips.any(
    clip => clip.content == :boast(Boast { product: product.id }) and clip.span.has(minute)
  )
}

pub fn Clip.as_drop(self) -> Drop? {
  :coupon(coupon) = @content else return none
  Drop { id: @id, span: @span, coupon }
}

pub fn Show.drops(self) -> List<Drop> {
  claim every drop: Drop {
    result.has(drop)
      == @clips.has(Clip { id: drop.id, span: drop.span, content: :coupon(drop.coupon) })
  }

  @clips.filter_map(clip => clip.as_drop())
}

pub fn Show.product(self, id: Int) -> Product? {
  @products.first_where(product => product.id == id)
}

// The id of the product that a clip is about. Only a coupon can be about them all.
pub fn Content.product(self) -> Int? {
  match self {
    :segment(segment) => segment.product
    :flash(flash) => flash.product
    :coupon(coupon) => coupon.product
    :gift(gift) => gift.product
    :boast(boast) => boast.product
  }
}

// The product that the host is presenting. Where segments overlap, the one that began last wins.
pub fn Show.on_air(self, minute: Int) -> Product? {
  running = @clips.filter(clip => clip.content is :segment(_) and clip.span.has(minute))
  latest = try running.max_by(clip => clip.span.start)
  @product(try latest.content.product())
}
