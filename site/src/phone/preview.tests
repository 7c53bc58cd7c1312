// Reads the phone back on random shows, and compares it with the slow model.
import random
import test_tabs { BrowserTab, css }
import ../helpers { open_show }
import ../page_shows { page_show, page_show_count }
import ../rules/coupon { Coupon }
import ../rules/model { Night, Order, is_during }
import ../rules/show { Product, Show }
import ../wording { backstage, discount, receipt, short_money, time }

with test_tabs

fn terms(plan: Show, coupon: Coupon) -> Text {
  var parts: List<Text> = [discount(plan, coupon)]
  if coupon.discount is :percent(_, some(cap)) {
    parts.push("up to {short_money(plan, cap.units)}")
  }

  if coupon.min_spend != 0 {
    parts.push("min. spend {short_money(plan, coupon.min_spend.units)}")
  }

  parts.join(", ")
}

fn outcome(plan: Show, product: Product, order: Order, coupon: Coupon) -> Text {
  used = order.savings.map(it => it.0.coupon)
  if used.has(coupon) { return "Used" }
  if coupon.product is some(id) and id != product.id { return "For another product" }
  if order.shelf != product.list_price.units and not coupon.works_on_flash {
    return "Not on flash prices"
  }

  if order.items * order.shelf < coupon.min_spend.units { return "Price too low" }
  for other in used {
    (a, b) = (coupon.kind, other.kind)
    if a == b or plan.stacking.clashes.has((a, b)) or plan.stacking.clashes.has((b, a)) {
      return "Doesn't combine with {other.name}"
    }
  }

  if model.would_take(plan, product, order, coupon) { return "Wouldn't lower her price" }
  "Price too low after earlier discounts"
}

// The lines for the coupons that she holds, and for the others that have been dropped.
fn coupons(
  plan: Show,
  product: Product,
  joined: Int,
  now: Int,
  order: Order?,
) -> (List<Text>, List<Text>) {
  wallet = model.wallet(plan, joined, now)
  var held_lines = List<Text>(), lost_lines = List<Text>()
  for clip in plan.clips.sorted_by(clip => clip.span.start) {
    if clip.span.start > now { break }
    :coupon(coupon) = clip.content else continue
    if wallet.first_where(held => held.coupon == coupon) is some(held) {
      minutes_left = held.claimed + coupon.valid_for - now
      status: Text = if held.claimed == now { "On screen now" } else { "{minutes_left} min left" }
      use = order.map(it => " · {outcome(plan, product, it, coupon)}") else ""
      held_lines.push("{coupon.name} {status} {terms(plan, coupon)}{use}")
    } else {
      seen =
        List.filled_by(now + 1, at => at).last_where(at => at >= joined and is_during(clip, at))
      status =
        seen.map(at => "Expired {time(plan, at + coupon.valid_for)}") else "Gone before she joined"
      lost_lines.push("{coupon.name} {status} {terms(plan, coupon)}")
    }
  }

  (held_lines, lost_lines)
}

fn expect_checkout(
  tab: BrowserTab,
  plan: Show,
  product: Product,
  joined: Int,
  now: Int,
  wanted: Int?,
) {
  shown = tab.texts(css(".receipt li"))
  if now < joined {
    expect tab.texts(css(".closed")) == ["She doesn't join until {time(plan, joined)}."]
    expect shown == [] and tab.count(css(".wallet li, .backstage")) == 0
    return
  }

  // Where orders tie, the phone may have any of them.
  orders = match wanted {
    some(items) => model.orders_of(min(items, product.limit), plan, product, joined, now)
    none => model.best_orders(plan, product, joined, now)
  }

  hers = orders.first_where(it => receipt(plan, product, it) == shown) else orders.first()
  if hers is some(order) {
    expect shown == receipt(plan, product, order)
    expect tab.texts(css(".backstage dt, .backstage dd")) == backstage(plan, product, order)
  } else {
    expect tab.texts(css(".closed")) == ["{product.name} isn't on sale at {time(plan, now)}."]
    expect shown == [] and tab.count(css(".backstage")) == 0
  }

  (held, lost) = coupons(plan, product, joined, now, hers)
  expect tab.texts(css(".wallet li")) == held + lost and tab.texts(css(".wallet .held")) == held
}

fn bubbles(plan: Show, nights: [Night], now: Int) -> List<Text> {
  var lines = List<Text>()
  for clip in plan.clips {
    if clip.content is :coupon(coupon) and is_during(clip, now) {
      lines.push("🎟️ {coupon.name}: {discount(plan, coupon)}")
    }
  }

  for night in nights {
    if not model.is_claimed(plan, night.product, now) { continue }
    is_true = night.true_claims.any(held => held.start <= now < held.end)
    lines.push("“{night.product.name}: lowest tonight!” {if is_true { "True" } else { "False" }}")
  }

  lines
}

test "the receipt, her coupons and the stream agree with the model, whenever she joins" {
  set_time_limit(120s)
  seed = each(0..page_show_count)
  plan = page_show(seed)
  nights = plan.products.map(product => model.night(plan, product))
  tab = open_show(plan)
  var rng = random.stream(seed, 2), wanted: Int? = none
  for scene in 0..6 {
    (product, now) = (plan.products[scene % plan.products.size], rng.below(plan.length))
    joined = match scene {
      0 => 0
      1 => now
      2 => rng.below(plan.length)
      else => rng.below(now + 1)
    }

    tab.click("Shop for {product.name}")
    tab.type("Viewer joins", "{joined}")
    tab.type("Playhead", "{now}")

    // The number that's chosen here stays for the next scene, which may have another product.
    if product.limit > 1 and scene is 2 | 4 {
      items = 1 + rng.below(product.limit)

      // Picking the option that's already shown is no change, so a larger number then stays.
      if tab.value("How many") != "{items}" { wanted = items }
      tab.type("How many", "{items}")
    }

    expect_checkout(tab, plan, product, joined, now, wanted)
    expect tab.texts(css(".bubbles p")) == bubbles(plan, nights, now)
  }
}
