// The changes that a producer can make to a show, and the check that each has to pass.
import json
import ./clock
import ./show { Clip, Product, Show }
import ./span { Grip }

// The search tries every stack of coupons, so these keep the page quick.
pub const most_products = 20
pub const most_coupons = 24
pub const most_clips = 200

// A sentence for the producer about why a change can't be made.
pub data Refusal { reason: Text }

// Whether the page can work with this show.
pub spec fn is_valid(plan: Show) -> Bool {
  plan.products.size <= 20
    and plan.clips.size <= 200
    and plan.clips.count(clip => clip.content is :coupon(_)) <= 24
    and are_different(plan.products.map(product => product.id))
    and are_different(plan.clips.map(clip => clip.id))
    and every clip in plan.clips {
      clip.span.end <= plan.length
        and if clip.content.product() is some(id) {
          any product in plan.products { product.id == id }
        }
    }
}

spec fn are_different(ids: [Int]) -> Bool {
  every later in 0..ids.size {
    every earlier in 0..later { ids[earlier] != ids[later] }
  }
}

pub fn check(plan: Show) fails Refusal {
  claim succeeds == is_valid(plan)

  if plan.products.size > most_products {
    fail Refusal { reason: "A show can have up to {most_products} products." }
  }

  if plan.clips.size > most_clips {
    fail Refusal { reason: "A timeline can have up to {most_clips} items." }
  }

  if plan.drops().size > most_coupons {
    fail Refusal { reason: "A show can have up to {most_coupons} coupon drops." }
  }

  if has_repeats(plan.products.map(it => it.id)) or has_repeats(plan.clips.map(it => it.id)) {
    fail Refusal { reason: "Two things in the show have the same id." }
  }

  if plan.clips.any(clip => clip.content.product() is some(id) and plan.product(id) is none) {
    fail Refusal { reason: "Something on the timeline is for a product that isn't in the show." }
  }

  if plan.clips.map(clip => clip.span.end).max() is some(end) and end > plan.length {
    until = clock.format(plan.starts_at + end)
    fail Refusal { reason: "Something on the timeline runs until {until}, after the show ends." }
  }
}

fn has_repeats(ids: [Int]) -> Bool { Set.of(ids).size < ids.size }

// Reads a show that was saved or downloaded.
pub fn read_show(text: Str) -> Show fails Refusal {
  claim if succeeds { is_valid(result) }

  plan = json.try_decode<Show>(text) else fail Refusal { reason: "It isn't a show from this page." }
  check(plan)
  plan
}

// Replaces the clip that has this one's id, or else adds it.
pub fn put_clip(edit plan: Show, clip: Clip) {
  claim plan == Show { ..old plan, clips: plan.clips }
  claim if is_valid(old plan) {
    every other: Clip {
      plan.clips.has(other)
        == (other == clip or ((old plan.clips).has(other) and other.id != clip.id))
    }
  }

  match plan.clips.find_where(other => other.id == clip.id) {
    some(at) => plan.clips[at] = clip
    none => plan.clips.push(clip)
  }
}

pub fn remove_clip(edit plan: Show, id: Int) {
  claim if is_valid(old plan) { is_valid(plan) }
  claim plan == Show { ..old plan, clips: plan.clips }
  claim every clip: Clip {
    plan.clips.has(clip) == ((old plan.clips).has(clip) and clip.id != id)
  }

  plan.clips.retain(clip => clip.id != id)
}

pub data Move { clip: Int, grip: Grip, minutes: i32 }

pub fn move_clip(edit plan: Show, move: Move) {
  claim if is_valid(old plan) { is_valid(plan) }

  // Nothing changes but that clip's minutes.
  claim plan == Show { ..old plan, clips: plan.clips } and plan.clips.size == old plan.clips.size
  claim every at, was in old plan.clips {
    plan.clips[at]
      == if was.id == move.clip { Clip { ..was, span: plan.clips[at].span } } else { was }
  }

  claim if is_valid(old plan) {
    every at, was in old plan.clips {
      if was.id == move.clip {
        plan.clips[at].span == was.span.dragged(move.grip, move.minutes, plan.length)
      }
    }
  }

  length = plan.length
  if edit plan.clips.first_where(clip => clip.id == move.clip) is some(clip) {
    clip.span = clip.span.dragged(move.grip, move.minutes, length)
  }
}

pub fn put_product(edit plan: Show, product: Product) {
  claim plan == Show { ..old plan, products: plan.products }
  claim if is_valid(old plan) {
    every other: Product {
      plan.products.has(other)
        == (other == product or ((old plan.products).has(other) and other.id != product.id))
    }
  }

  match plan.products.find_where(other => other.id == product.id) {
    some(at) => plan.products[at] = product
    none => plan.products.push(product)
  }
}

// Its clips go with it, and so does any coupon that was for it alone.
pub fn remove_product(edit plan: Show, id: Int) {
  claim if is_valid(old plan) { is_valid(plan) }
  claim plan == Show { ..old plan, products: plan.products, clips: plan.clips }
  claim every product: Product {
    plan.products.has(product) == ((old plan.products).has(product) and product.id != id)
  }

  claim every clip: Clip {
    plan.clips.has(clip) == ((old plan.clips).has(clip) and clip.content.product() != id)
  }

  plan.products.retain(product => product.id != id)
  plan.clips.retain(clip => clip.content.product() != id)
}
