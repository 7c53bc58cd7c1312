// A clip as its form holds it.
import ../rules/clock
import ../rules/coupon { Coupon, Discount, Kind }
import ../rules/edits { Refusal }
import ../rules/show { Boast, Clip, Content, Flash, Gift, Product, Segment, Show }
import ../rules/span { Span, longest_show }
import ../timeline/layout { Track, track_of }
import ./entries
import ./form { Form, catch_up }

pub type Unit = amount | percent

// A coupon's discount, which counts as one field. Its number and cap stay as the unit is switched.
pub data DiscountField { unit: Unit = :amount, number: Text = "", cap: Text = "" }

fn discount_field(discount: Discount) -> DiscountField {
  match discount {
    :amount(amount) => DiscountField { number: "{amount}" }
    :percent(rate, cap) => DiscountField {
      unit: :percent,
      number: "{rate}",
      cap: cap.map(most => "{most}") else "",
    }
  }
}

fn DiscountField.read(self) -> Discount {
  match @unit {
    :amount => :amount(entries.price("Amount off", @number))
    :percent => :percent(
      entries.whole_number("Percent off", @number, 1, 100),
      entries.optional_price("Most off", @cap),
    )
  }
}

// Each track uses only some of these fields.
pub data ClipForm {
  id: Int,
  track: Track,
  from: Text,
  until: Text,
  product: Int?,
  stays_listed: Bool = true,
  flash_price: Text = "",
  name: Text = "",
  gift_cost: Text = "",
  kind: Kind = :shop,
  discount: DiscountField = DiscountField {},
  min_spend: Text = "",
  valid_for: Text = "20",
  works_on_flash: Bool = true,
  is_paid_back: Bool = false,
}

pub fn blank(plan: Show, id: Int, track: Track, span: Span, product: Int?) -> ClipForm {
  (from, until) =
    (clock.format(plan.starts_at + span.start), clock.format(plan.starts_at + span.end))
  ClipForm { id, track, from, until, product }
}

pub fn filled(plan: Show, clip: Clip) -> ClipForm {
  form = blank(plan, clip.id, track_of(clip.content), clip.span, clip.content.product())
  match clip.content {
    :segment(segment) => ClipForm { ..form, stays_listed: segment.stays_listed }
    :flash(flash) => ClipForm { ..form, flash_price: "{flash.price}" }
    :coupon(coupon) => ClipForm {
      ..form,
      name: coupon.name,
      kind: coupon.kind,
      discount: discount_field(coupon.discount),
      min_spend: if coupon.min_spend > 0 { "{coupon.min_spend}" } else { "" },
      valid_for: "{coupon.valid_for}",
      works_on_flash: coupon.works_on_flash,
      is_paid_back: coupon.is_paid_back,
    }
    :gift(gift) => ClipForm { ..form, name: gift.name, gift_cost: "{gift.cost}" }
    :boast(_) => form
  }
}

pub ClipForm is Form {
  fn reopened(self, plan: Show) -> ClipForm? {
    filled(plan, try plan.clips.first_where(clip => clip.id == @id))
  }

  fn follow(edit self, was: ClipForm, now: ClipForm) {
    // The discount is all this form's if any of it was changed here, and else all the other tab's.
    claim @discount == if old @discount != was.discount { old @discount } else { now.discount }

    catch_up(edit @track, was.track, now.track)
    catch_up(edit @from, was.from, now.from)
    catch_up(edit @until, was.until, now.until)
    catch_up(edit @product, was.product, now.product)
    catch_up(edit @stays_listed, was.stays_listed, now.stays_listed)
    catch_up(edit @flash_price, was.flash_price, now.flash_price)
    catch_up(edit @name, was.name, now.name)
    catch_up(edit @gift_cost, was.gift_cost, now.gift_cost)
    catch_up(edit @kind, was.kind, now.kind)
    catch_up(edit @discount, was.discount, now.discount)
    catch_up(edit @min_spend, was.min_spend, now.min_spend)
    catch_up(edit @valid_for, was.valid_for, now.valid_for)
    catch_up(edit @works_on_flash, was.works_on_flash, now.works_on_flash)
    catch_up(edit @is_paid_back, was.is_paid_back, now.is_paid_back)
  }

  fn save_to(self, edit plan: Show) fails Refusal {
    clip = @to_clip(plan)
    edits.put_clip(edit plan, clip)
  }
}

fn ClipForm.to_clip(self, plan: Show) -> Clip fails Refusal {
  content = @content(plan)
  (start, end) = (entries.minute("From", @from, plan), entries.minute("Until", @until, plan))
  if end <= start {
    fail Refusal { reason: "“Until” has to be later than “From”." }
  }

  Clip { id: @id, span: Span { start, end }, content }
}

fn ClipForm.content(self, plan: Show) -> Content {
  match @track {
    :segment => :segment(Segment { product: @chosen(plan).id, stays_listed: @stays_listed })
    :flash => :flash(@flash(plan))
    :coupon => :coupon(@coupon())
    :gift => :gift(Gift {
      product: @chosen(plan).id,
      name: entries.name("Gift", @name),
      cost: entries.price("Cost to you", @gift_cost),
    })
    :boast => :boast(Boast { product: @chosen(plan).id })
  }
}

fn ClipForm.chosen(self, plan: Show) -> Product {
  if @product is some(id) and plan.product(id) is some(product) { return product }
  fail Refusal { reason: "Choose a product." }
}

fn ClipForm.flash(self, plan: Show) -> Flash {
  (product, price) = (@chosen(plan), entries.price("Flash price", @flash_price))
  if price >= product.list_price {
    list_price = plan.currency.format(product.list_price)
    fail Refusal { reason: "“Flash price” has to be under the list price of {list_price}." }
  }

  Flash { product: product.id, price }
}

fn ClipForm.coupon(self) -> Coupon {
  Coupon {
    name: entries.name("Name", @name),
    kind: @kind,
    discount: @discount.read(),
    min_spend: entries.optional_price("Minimum spend", @min_spend) else 0,
    valid_for: entries.whole_number("Valid for", @valid_for, 1, longest_show),
    product: @product,
    works_on_flash: @works_on_flash,
    is_paid_back: @is_paid_back,
  }
}
