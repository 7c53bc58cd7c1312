// The page, with a show that's at every limit at once.
import test_tabs { css }
import ./helpers { clip_named, mug, mug_show, open_show }
import ./rules/coupon { Coupon, Discount, Kind }
import ./rules/edits { most_clips, most_coupons, most_products }
import ./rules/show { Boast, Clip, Content, Flash, Gift, Product, Segment, Show, largest_order }
import ./rules/span { Span, longest_show }

// Every coupon combines with all those of other kinds, and none expires.
fn largest_show() -> Show {
  products = List.filled_by(most_products, id => {
    Product { id, name: "Product number {id}", emoji: "📦", list_price: 200, cost: 100 }
  })

  var clips = List<Clip>()
  for id in 0..most_coupons {
    discount: Discount = if id % 3 == 0 { :percent(10, none) } else { :amount(10) }
    coupon = Coupon {
      name: "Coupon {id}",
      kind: Kind.all[id % 4],
      discount,
      valid_for: longest_show,
    }

    clips.push(Clip { id, span: Span { start: id * 4, end: id * 4 + 3 }, content: :coupon(coupon) })
  }

  for id in most_coupons..most_clips {
    (product, start) = (id % most_products, (id - most_coupons) * 2)
    content: Content = match (id - most_coupons) / most_products {
      0 => :segment(Segment { product })
      3 => :gift(Gift { product, name: "Gift", cost: 5 })
      6 => :boast(Boast { product })
      else => :flash(Flash { product, price: 150 })
    }

    clips.push(Clip { id, span: Span { start, end: start + 8 }, content })
  }

  Show { title: "Marathon", starts_at: 0, length: longest_show, products, clips }
}

test "the largest show opens, and can be edited" with test_tabs {
  set_time_limit(120s)
  tab = open_show(largest_show())

  // Four coupons take 10% each off 150.00, which leaves 135.00, 121.50, 109.35 and then 98.42.
  expect tab.texts(css(".chart small")).all(text => text == "as low as $98.42")
  for _ in 0..3 { tab.press_in(clip_named("Coupon 0 coupon"), "right") }

  expect tab.is_visible("Coupon 0 coupon, 00:03–00:06")
}

test "the largest show can be edited with every limit at 10" with test_tabs {
  set_time_limit(120s)
  var plan = largest_show()
  for edit product in plan.products { product.limit = largest_order }
  tab = open_show(plan)
  tab.press_in("Coupon 0 coupon, 00:00–00:03", "right")
  expect tab.is_visible("Coupon 0 coupon, 00:01–00:04")

  // Ten go from 1,500.00 to 984.15, which rounds up to what one costs her.
  expect tab.texts(css(".chart small")) == List.filled(most_products, "as low as $98.42")
  expect tab.texts(css(".topic-loss .finding p")).last()
    == "10 sell for $984.15 and cost $1,000.00, so you lose $15.85 an order."
}

test "the largest show can be edited with every limit at 10 and its percentages paid back"
    with test_tabs {
  set_time_limit(120s)
  var plan = largest_show()
  for edit product in plan.products { (product.limit, product.cost) = (largest_order, 147) }
  for edit clip in plan.clips {
    if edit clip.content is :coupon(coupon) {
      coupon.is_paid_back = coupon.discount is :percent(_, _)
    }
  }

  tab = open_show(plan)
  tab.press_in("Coupon 0 coupon, 00:00–00:03", "right")
  expect tab.is_visible("Coupon 0 coupon, 00:01–00:04")

  // Her cheapest order has four percentages, and the shop's worst has four times 10.00 off.
  expect tab.texts(css(".chart small")) == List.filled(most_products, "as low as $98.42")
  expect tab.texts(css(".topic-loss .finding p")).last()
    == "It sells for $110.00 and costs $147.00, so you lose $37.00 an order."
}

test "the largest show lists every flash when none of them does anything" with test_tabs {
  set_time_limit(120s)
  var plan = largest_show()
  for edit product in plan.products { product.list_price = 150 }
  tab = open_show(plan)
  tab.press_in("Product number 4 flash price, 00:40–00:48, no effect", "delete")

  // Of the 200 clips, 24 are coupons and 60 are segments, gifts and claims. One has just gone.
  expect tab.count(css(".clip.no-effect")) == 115
  expect tab.count(css(".topic-idle_flash .finding")) == 115
}

// The proofs assume that this sum fits.
test "the dearest order that a show can have is costed to the cent" with test_tabs {
  gift: Content = :gift(Gift { product: mug.id, name: "Yacht", cost: 1_000_000 })
  var dearest = mug_show(List.filled(most_clips - 1, (0, 20, gift)))
  dearest.products[0].cost = 1_000_000
  dearest.products[0].limit = largest_order
  tab = open_show(dearest)
  expect tab.texts(css(".backstage dd")) == ["$200,000,000.00", "$199,999,980.00"]
  tab.type("How many", "10")
  expect tab.texts(css(".backstage dd")) == ["$209,000,000.00", "$208,999,800.00"]
}
