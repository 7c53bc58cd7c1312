// Random shows for the slow model and the page to be compared on. The page accepts them all.
import random
import ./coupon { Coupon, Kind }
import ./edits
import ./money { Currency, Money, Price }
import ./show { Boast, Clip, Content, Flash, Gift, Product, Segment, Show, minutes_a_day }
import ./span { Span, longest_show }
import ./stacking { Stacking }

// Every amount is a multiple of `coin` cents. A large one makes ties, and prices that just meet a
// cost or a minimum spend.
type Dice { rng: random.Rng, coin: Int, length: Int }

fn Dice.below(edit self, limit: Int) -> Int { @rng.below(limit) }

fn Dice.amount(edit self, least: Int, most: Int) -> Price {
  Money.units((least * 100 + @below((most - least) * 100 + 1)) / @coin * @coin)
}

// Up to half of the show, starting before `limit`.
fn Dice.span(edit self, limit: Int) -> Span {
  start = @below(limit)
  Span { start, end: min(@length, start + 1 + @below(@length / 2)) }
}

fn Dice.coupon(edit self, name: Str, products: [Product]) -> Coupon {
  amount = @amount(0, if @below(20) == 0 { 150 } else { 30 })
  cap: Price? = if @below(2) == 0 { none } else { amount }
  Coupon {
    name,
    kind: Kind.all[@below(4)],
    discount: if @below(2) == 0 { :amount(amount) } else { :percent(1 + @below(40), cap) },
    min_spend: if @below(4) == 0 { 0 } else { @amount(0, 100) },
    valid_for: 1 + @below(@length * 2 / 3),
    product: if @below(3) > 0 { none } else { products[@below(products.size)].id },
    works_on_flash: @below(3) > 0,
  }
}

// Up to two clips of each sort, so now and then it's never on sale. A flash price may be over the
// list price, as it can be once that has been lowered.
fn Dice.clips_for(edit self, product: Int) -> List<(Span, Content)> {
  var clips = List<(Span, Content)>()
  for at in 0..8 {
    if @below(4) == 0 { continue }
    content: Content = match at / 2 {
      0 => :segment(Segment { product, stays_listed: @below(3) > 0 })
      1 => :flash(Flash { product, price: @amount(65, 105) })
      2 => :gift(Gift { product, name: "Gift {at}", cost: @amount(0, 30) })
      else => :boast(Boast { product })
    }

    clips.push((@span(if at < 2 { @length / 3 } else { @length }), content))
  }

  clips
}

// It has up to four products and ten coupons, whose names all differ. Half of the shows are short
// and crowded, and a few are as long as a show can be.
pub fn random_show(seed: u64) -> Show {
  var rng = random.new(seed), sequence = copy Kind.all, clashes = List<(Kind, Kind)>()
  rng.shuffle(edit sequence)
  for _ in 0..rng.below(4) {
    clashes.push((sequence[rng.below(4)], sequence[rng.below(4)]))
  }

  length = match rng.below(16) {
    0 => longest_show
    1..=7 => 10 + rng.below(110)
    else => 12
  }

  var dice = Dice { rng: random.stream(seed, 1), coin: [1, 500][rng.below(2)], length }
  var products = List<Product>(), timed = List<(Span, Content)>()
  for (id, name, emoji) in goods[..1 + rng.below(4)] {
    list_price = dice.amount(90, 110)
    products.push(Product { id, name, emoji, list_price, cost: dice.amount(40, 70) })
    timed.append(dice.clips_for(id))
  }

  for at in 0..4 + rng.below(7) {
    timed.push((dice.span(length), :coupon(dice.coupon("Deal {at}", products))))
  }

  rng.shuffle(edit timed)
  Show {
    title: "Random show",
    starts_at: [0, minutes_a_day - 5, rng.below(minutes_a_day)][rng.below(3)],
    length,
    currency: Currency.all[rng.below(Currency.all.size)],
    stacking: Stacking { sequence, clashes },
    products,
    clips: List.filled_by(timed.size, id => Clip { id, span: timed[id].0, content: timed[id].1 }),
  }
}

// The same show with limits per order, in which most coupons are sized for several items.
pub fn bulk_show(seed: u64) -> Show {
  var plan = random_show(seed), rng = random.stream(seed, 3)
  for edit product in plan.products { product.limit = [1, 2, 2, 3, 3, 4, 5, 7, 10][rng.below(9)] }
  for edit clip in plan.clips {
    if edit clip.content is :coupon(coupon) {
      scale = 1 + rng.below(4)
      coupon.min_spend *= scale + rng.below(3)
      coupon.discount = match coupon.discount {
        :amount(amount) => :amount(amount * scale)
        :percent(rate, cap) => :percent(rate, cap.map(most => Price(most * scale)))
      }
    }
  }

  plan
}

// The same show with about half of its coupons ticked as paid back.
pub fn with_ticks(take plan: Show, seed: u64) -> Show {
  var rng = random.stream(seed, 5)
  for edit clip in plan.clips {
    if edit clip.content is :coupon(coupon) { coupon.is_paid_back = rng.below(2) == 0 }
  }

  plan
}

// No product's id is its place in the list.
const goods: List<(Int, Text, Text)> = [
  (7, "Lamp", "💡"), (0, "Kettle", "🍵"), (1, "Scarf", "🧣"), (2, "Radio", "📻"),
]

test "the page would accept any random show" (seed: u64) {
  expect edits.check(random_show(seed)) succeeds
  expect edits.check(bulk_show(seed)) succeeds
}
