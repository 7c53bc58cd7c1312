// The dialog that adds or changes anything on the timeline.
import ../rules/coupon { Kind }
import ../rules/edits
import ../state/editor
import ../state/plan
import ../timeline/layout { Track }
import ./clip_form { ClipForm }
import ./form_dialog { Field, FormDialog }

table meaning(track: Track) -> Str {
  :segment => "The host presents a product, and it goes on sale."
  :flash   => "For these minutes, a lower price replaces the list price."
  :coupon  => "Anyone who's watching in these minutes can claim it, and spend it later."
  :gift    => "It comes with every order in these minutes, and adds to your cost."
  :boast   => "The host says that the product is at tonight's lowest price."
}

pub view ClipDialog(initial: ClipForm, is_new: Bool) {
  var entered = copy initial

  fn remove() {
    plan.change_or_panic(it => edits.remove_clip(edit it, initial.id))
    editor.close()
  }

  <FormDialog
    title="{if is_new { "Add a" } else { "Edit the" }} {@entered.track.noun}"
    entered={edit @entered}
    removal={if is_new { none } else { "Delete" }}
    on.remove={remove()}
  >
    <p class="full muted">{meaning(@entered.track)}</p>
    if @entered.track is :coupon { <Field label="Name" text={edit @entered.name}/> }
    <ProductChoice product={edit @entered.product} allows_all={@entered.track is :coupon}/>
    <Field label="From" text={edit @entered.from}/>
    <Field label="Until" text={edit @entered.until}/>
    match @entered.track {
      :segment => <label class="full">
        <input type="checkbox" checked={edit @entered.stays_listed}/>
        "Stays on sale until the show ends"
      </label>
      :flash => <Field label="Flash price" inputmode="decimal" text={edit @entered.flash_price}/>
      :coupon => <CouponFields entered={edit @entered}/>
      :gift => {
        <Field label="Gift" text={edit @entered.name}/>
        <Field label="Cost to you" inputmode="decimal" text={edit @entered.gift_cost}/>
      }
      :boast => {}
    }
  </FormDialog>
}

view ProductChoice(edit product: Int?, allows_all: Bool) {
  <label class.full={not allows_all}>
    "Product"
    <select aria-label="Product" value={edit @product}>
      if allows_all { <option value="">"Any product"</option> }
      for choice in plan.show.products { <option value={choice.id}>{choice.name}</option> }
      if @product is some(id) and plan.show.product(id) is none {
        <option value={id}>"A deleted product"</option>
      }
    </select>
  </label>
}

view CouponFields(edit entered: ClipForm) {
  <Field
    label="Valid for"
    hint="Minutes from when it's claimed"
    inputmode="numeric"
    text={edit @entered.valid_for}
  />
  <label>
    "Kind"
    <select aria-label="Kind" value={edit @entered.kind}>
      for kind in Kind.all key kind { <option value={kind.name}>{kind.label}</option> }
    </select>
    <small>"An order takes one of each kind"</small>
  </label>
  <label>
    "Discount"
    <select aria-label="Discount" value={edit @entered.discount.unit}>
      <option value="amount">"A fixed amount"</option>
      <option value="percent">"A percentage"</option>
    </select>
  </label>
  <Field
    label={if @entered.discount.unit is :percent { "Percent off" } else { "Amount off" }}
    inputmode="decimal"
    text={edit @entered.discount.number}
  />
  <Field
    label="Minimum spend"
    hint="After the discounts before it"
    placeholder="None"
    inputmode="decimal"
    text={edit @entered.min_spend}
  />
  if @entered.discount.unit is :percent {
    <Field
      label="Most off"
      placeholder="No limit"
      inputmode="decimal"
      text={edit @entered.discount.cap}
    />
  }
  <label class="full">
    <input type="checkbox" checked={edit @entered.works_on_flash}/>"Works on flash prices"
  </label>
  <label class="full">
    <input type="checkbox" checked={edit @entered.is_paid_back}/>"Paid back to me"
  </label>
}
