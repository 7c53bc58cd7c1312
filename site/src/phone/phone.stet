// What the viewer sees under the playhead, and what her order means for the shop.
import ../names { Name }
import ../rules/margins { Margin }
import ../rules/show { Product, Quantity }
import ../state/notation
import ../state/plan
import ../state/rehearsal
import ./receipt { Receipt }
import ./stream { Stream }
import ./wallet { Wallet }

pub view Preview() {
  <div class="phone">
    <Stream/>
    <div class="app light" tabindex="0" role="group" aria-label="Checkout">
      if rehearsal.product is some(product) {
        <Shelf chosen={product}/>
        if product.limit > 1 { <HowMany limit={product.limit}/> }
        if rehearsal.order is some(best) {
          <Receipt product={product} order={best}/>
        } else if rehearsal.now < rehearsal.joined {
          <p class="closed">"She doesn't join until {notation.time(rehearsal.joined)}."</p>
        } else {
          <p class="closed">
            <Name name={product.name}/>" isn't on sale at {notation.time(rehearsal.now)}."
          </p>
        }
        if rehearsal.joined <= rehearsal.now {
          <Wallet product={product} order={rehearsal.order}/>
        }
      } else {
        <p class="closed">"Her checkout will show here once there's a product."</p>
      }
    </div>
  </div>
  if rehearsal.product is some(product) and rehearsal.order is some(best) {
    <Backstage margin={Margin(plan.show, product, best)}/>
  }
  if not rehearsal.is_cheapest {
    <p class="replay-note">
      "These are the coupons that lose you most."
      <button class="small" on.click={rehearsal.end_replay()}>"Show her cheapest"</button>
    </p>
  }
}

view Shelf(chosen: Product) {
  <div class="shelf">
    <button
      class="plain follow"
      aria-pressed={rehearsal.pinned is none}
      on.click={rehearsal.pin(none)}
    >
      "Follow the host"
    </button>
    for product in plan.show.products {
      <button
        class="plain"
        aria-label="Shop for {product.name}"
        aria-pressed={product.id == chosen.id}
        data-tip={names.marked(product.name)}
        on.click={rehearsal.pin(product.id)}
      >
        {product.emoji}
      </button>
    }
  </div>
}

view HowMany(limit: Quantity) {
  live chosen: Quantity? = rehearsal.wanted.map(quantity => min(quantity, limit))

  <label class="how-many">
    "How many"
    <select aria-label="How many" value={@chosen} on.change={rehearsal.want(value)}>
      <option value="">"Cheapest"</option>
      for quantity in 1..=limit { <option value={quantity}>"{quantity}"</option> }
    </select>
  </label>
}

view Backstage(margin: Margin) {
  <dl class="backstage">
    if margin.order.paid_back() > 0 {
      <div class="paid-back">
        <dt>"Paid back to you"</dt>
        <dd>{notation.money(margin.order.paid_back())}</dd>
      </div>
    }
    <div><dt>"Costs you, with gifts"</dt><dd>{notation.money(margin.cost)}</dd></div>
    <div class.losing={margin.amount < 0}>
      <dt>
        if margin.amount < 0 { "You lose" } else { "You keep" }
      </dt>
      <dd>{notation.money(margin.amount.abs())}</dd>
    </div>
  </dl>
}
