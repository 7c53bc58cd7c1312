// Where the playhead is, and who's watching.
import ../rules/checkout { best_order, best_order_of }
import ../rules/order { Order }
import ../rules/show { Product, Quantity, Show }
import ../rules/span { Minute }
import ./plan

const time_a_minute = 400ms

// The first screen is in the middle of the sample's best bargain.
var playhead = 37
var arrival = 0

pub var is_playing = false

var picked: Int? = none

// How many items she buys, or none for her cheapest order. It may be over the product's limit.
pub var wanted: Quantity? = none

// The order that's being played back, and the show that it was found in.
var replayed: (Order, Show)? = none

// These stay inside the show, even when it's made shorter.
pub live now: Minute = @playhead.clamp(0, last_minute())
pub live joined: Minute = @arrival.clamp(0, last_minute())

// The product in her checkout is the one that was picked, or else the one that the host is showing.
pub live pinned = @picked.map(id => plan.show.product(id)) else none
pub live product = @pinned else hosts_product(@now)
live cheapest = @product.map(it => order_of(it)) else none

// Where coupons are paid back, a loss's order may spend other coupons than her cheapest does.
pub live order = if @replayed is some((found, show)) and show == plan.show {
  found
} else {
  @cheapest
}

pub live is_cheapest = @order == @cheapest

fn order_of(chosen: Product) -> Order? {
  match @wanted {
    some(quantity) => best_order_of(quantity, plan.show, chosen, @joined, @now)
    none => best_order(plan.show, chosen, @joined, @now)
  }
}

// What "Follow the host" gives in this minute.
pub fn hosts_product(minute: Int) -> Product? {
  plan.show.on_air(minute) else plan.show.products.first()
}

pub fn end_replay() { @replayed = none }

pub fn pin(id: Int?) {
  end_replay()
  @picked = id
}

pub fn want(quantity: Quantity?) {
  end_replay()
  @wanted = quantity
}

pub fn last_minute() -> Minute { plan.show.length - 1 }

pub fn seek(minute: Int) {
  end_replay()
  @is_playing = false
  @playhead = minute.clamp(0, last_minute())
}

pub fn join_at(minute: Int) {
  end_replay()
  @arrival = minute
}

// Sets the scene for an order: its product and number, the latest that she can join, and when she
// buys. With a limit of 1 there's no number to choose, so none is chosen out of the producer's
// sight.
pub fn replay(bought: Product, found: Order) {
  pin(bought.id)
  if bought.limit > 1 { want(found.quantity) }
  join_at(found.join_by())
  seek(found.bought_at)
  @replayed = (found, plan.show)
  Window.scroll_into_view("preview")
}

pub fn rewind() {
  pin(none)
  want(none)
  join_at(0)
  seek(0)
}

pub fn play_or_pause() {
  end_replay()
  if not @is_playing and @now == last_minute() { @playhead = 0 }
  @is_playing = not @is_playing
}

task play {
  run while @is_playing

  while @now < last_minute() {
    await sleep(time_a_minute)
    @playhead = @now + 1
  }

  @is_playing = false
}
