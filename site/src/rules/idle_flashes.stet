// What the producer can rely on when a flash price is marked as doing nothing, and when it isn't.
import ./edits { is_valid, remove_clip }
import ./order { Order }
import ./sale { is_possible }
import ./show { Clip, Product, Show }

pub proof fn is_marked_exactly(plan: Show, product: Product, clip: Clip) {
  require is_valid(plan) and plan.products.has(product) and plan.clips.has(clip)
  claim if clip.content is not :flash(_) { not plan.is_idle_flash(clip.content) }
  claim if clip.content is :flash(flash) and flash.product == product.id {
    plan.is_idle_flash(clip.content) == not (flash.price < product.list_price)
  }

  // While a flash with no mark runs, the host never announces a cut that isn't there.
  claim every now in clip.span.start..clip.span.end {
    if clip.content is :flash(flash)
        and flash.product == product.id
        and not plan.is_idle_flash(clip.content) {
      plan.shelf_price(product, now) < product.list_price
    }
  }
}

// Every viewer can make the same orders once a marked clip is gone, and no others.
pub proof fn deleting_changes_no_order(
  plan: Show,
  clip: Clip,
  product: Product,
  joined: Int,
  order: Order,
) {
  require is_valid(plan) and plan.products.has(product) and plan.clips.has(clip)
  require plan.is_idle_flash(clip.content)
  claim is_possible(without(plan, clip), product, joined, order)
    == is_possible(plan, product, joined, order)
}

spec fn without(plan: Show, clip: Clip) -> Show {
  var rest = plan
  remove_clip(edit rest, clip.id)
  rest
}
