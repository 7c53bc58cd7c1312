// The changes that a producer can make to a show, and the check that each has to pass.
import json
import ./clock
import ./show { Clip, Product, Show }
import ./span { Grip }

// The search tries every stack of coupons, so these keep the page quick.
pub const most_products = 20
pub const most_coupons = 24
pub const most_clips = 200

// A sentence for the producer about why a change can't be made.
pub data Refusal { reason: Text }

pub fn check(plan: Show) fails Refusal {
  if plan.products.size > most_products {
    fail Refusal { reason: "A show can have up to {most_products} products." }
  }

  if plan.clips.size > most_clips {
    fail Refusal { reason: "A timeline can have up to {most_clips} items." }
  }

  if plan.drops().size > most_coupons {
    fail Refusal { reason: "A show can have up to {most_coupons} coupon drops." }
  }

  if has_repeats(plan.products.map(it => it.id)) or has_repeats(plan.clips.map(it => it.id)) {
    fail Refusal { reason: "Two things in the show have the same id." }
  }

  if plan.clips.any(clip => clip.content.product() is some(id) and plan.product(id) is none) {
    fail Refusal { reason: "Something on the timeline is for a product that isn't in the show." }
  }

  if plan.clips.map(clip => clip.span.end).max() is some(end) and end > plan.length {
    until = clock.format(plan.starts_at + end)
    fail Refusal { reason: "Something on the timeline runs until {until}, after the show ends." }
  }
}

fn has_repeats(ids: [Int]) -> Bool { Set.of(ids).size < ids.size }

// Reads a show that was saved or downloaded.
pub fn read_show(text: Str) -> Show fails Refusal {
  plan = json.try_decode<Show>(text) else fail Refusal { reason: "It isn't a show from this page." }
  check(plan)
  plan
}

// Replaces the clip that has this one's id, or else adds it.
pub fn put_clip(edit plan: Show, clip: Clip) {
  match plan.clips.find_where(other => other.id == clip.id) {
    some(at) => plan.clips[at] = clip
    none => plan.clips.push(clip)
  }
}

pub fn remove_clip(edit plan: Show, id: Int) { plan.clips.retain(clip => clip.id != id) }

pub data Move { clip: Int, grip: Grip, minutes: i32 }

pub fn move_clip(edit plan: Show, move: Move) {
  length = plan.length
  if edit plan.clips.first_where(clip => clip.id == move.clip) is some(clip) {
    clip.span = clip.span.dragged(move.grip, move.minutes, length)
  }
}

pub fn put_product(edit plan: Show, product: Product) {
  match plan.products.find_where(other => other.id == product.id) {
    some(at) => plan.products[at] = product
    none => plan.products.push(product)
  }
}

// Its clips go with it, and so does any coupon that was for it alone.
pub fn remove_product(edit plan: Show, id: Int) {
  plan.products.retain(product => product.id != id)
  plan.clips.retain(clip => clip.content.product() != id)
}
