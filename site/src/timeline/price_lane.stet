// A chart of one product's night: the lowest price each that anyone can reach, against what that
// order costs for each item.
import page
import ../names { Name }
import ../rules/audit { Audit }
import ../rules/money { Money }
import ../rules/night { best_all_night }
import ../rules/runs { Run, runs }
import ../rules/span { Span }
import ../state/notation
import ../state/plan
import ../state/rehearsal
import ../words
import ./layout { percent }
import ./price_labels { Label }

// A price whose stretch has fewer pixels than this goes without, unless it's the night's lowest.
const least_room = 40.0

// The amounts at the top and the bottom of a chart.
data Scale { high: Money, low: Money }

fn Scale.depth(self, amount: Money) -> F64 {
  percent((@high - amount).units, max((@high - @low).units, 1))
}

// The cost and the price in each minute that has a loss.
fn shaded(checked: Audit) -> List<(Money, Money)?> {
  List.filled_by(checked.costs.size, now => {
    if not checked.losses.any(loss => loss.span.has(now)) { return none }
    (try checked.costs[now], try checked.prices[now])
  })
}

fn scale_for(checked: Audit) -> Scale {
  product = checked.product
  Scale {
    high: max(product.list_price, checked.costs.filter_map(cost => cost).max() else 0),
    low: min(product.cost, checked.lowest?.price_each() else product.cost),
  }
}

// The viewer's own best prices, in the minutes when she can't match an earlier viewer's.
fn latecomers_prices(checked: Audit) -> List<Money?> {
  if rehearsal.joined == 0 { return [] }
  hers = best_all_night(plan.show, checked.product, rehearsal.joined)
  List.filled_by(hers.size, now => {
    paid = hers[now]?.price_each()
    if paid == checked.prices[now] { none } else { paid }
  })
}

pub view PriceLane(checked: Audit, lane_width: F64) {
  live product = checked.product
  live is_chosen = rehearsal.product?.id == @product.id
  live scale = scale_for(checked)
  live her_prices = if @is_chosen { latecomers_prices(checked) } else { [] }

  fn visit(minute: Int) {
    rehearsal.pin(@product.id)
    rehearsal.seek(minute)
  }

  <div
    class="timeline-row chart"
    class.chosen={@is_chosen}
    role="group"
    aria-label="Lowest prices for {@product.name}"
  >
    <div class="row-label">
      <i aria-hidden="true">{@product.emoji}</i>
      <span>
        <b><Name name={@product.name}/></b>
        <small>
          if checked.lowest is some(best) {
            "as low as {notation.money(best.price_each())}{words.each(best)}"
          } else {
            "never on sale"
          }
        </small>
      </span>
    </div>
    // A click is only a shortcut for the playhead and the phone's shelf, which both take keys.
    <div
      class="lane"
      role="presentation"
      on.click={visit(layout.minute_at(plan.show, event.x, event.width))}
    >
      for loss in checked.losses key loss.span.start {
        <Level class="alarm" span={loss.span} depth={0.0}/>
      }
      <div class="plot">
        <Prices checked={checked} scale={@scale} lane_width={lane_width}/>
        // The order that loses may not be the one that's drawn, and then the red is just a strip.
        for run in runs(shaded(checked)) key run.span.start {
          (cost, price) = run.value
          top = @scale.depth(cost)
          <Level
            class="loss"
            span={run.span}
            depth={top}
            style.height="{@scale.depth(min(price, cost)) - top}%"
          />
        }
        for run in runs(checked.costs) key run.span.start {
          <Level class="cost" span={run.span} depth={@scale.depth(run.value)}/>
        }
        for run in runs(@her_prices) key run.span.start {
          <Level class="hers" span={run.span} depth={@scale.depth(run.value)}/>
        }
      </div>
    </div>
  </div>
}

// Every price is laid out, so that it can be measured, and those that are left out can't be seen.
view Prices(checked: Audit, scale: Scale, lane_width: F64) {
  live stretches = runs(checked.prices)
  live lowest = checked.lowest?.price_each()
  live product = checked.product.id
  var printed = Set<Int>()

  task choose_printed {
    restart on @stretches, scale, lane_width, plan.show.length, plan.show.currency

    await next_draw()
    minute_width = lane_width / F64(plan.show.length)
    var labels = List<Label>()
    for run in @stretches {
      if F64(run.span.length()) * minute_width < least_room and run.value != @lowest { continue }
      if page.rect("#price-{@product}-{run.span.start}") is some(box) {
        labels.push(label_for(run, box))
      }
    }

    @printed = Set.of(price_labels.to_print(labels).map(label => label.minute))
  }

  for run in @stretches key run.span.start {
    <Level
      class="price"
      span={run.span}
      depth={scale.depth(run.value)}
      class.lowest={run.value == @lowest}
    >
      <em id="price-{@product}-{run.span.start}" class.left-out={not @printed.has(run.span.start)}>
        {plan.show.currency.format_short(run.value)}
      </em>
    </Level>
  }
}

fn label_for(run: Run<Money>, box: page.Rect) -> Label {
  Label {
    price: run.value,
    minute: run.span.start,
    left: in_steps(box.x),
    right: in_steps(box.x + box.width),
    top: in_steps(box.y),
    bottom: in_steps(box.y + box.height),
  }
}

// The browser puts each edge on a sixty-fourth of a pixel.
fn in_steps(edge: F64) -> Int {
  (edge * 64.0).round().to_int() else panic("an edge is a number")
}

view Level(span: Span, depth: F64, children: view() = view() {}, ...div) {
  <div
    style.left="{percent(span.start, plan.show.length)}%"
    style.width="{percent(span.length(), plan.show.length)}%"
    style.top="{depth}%"
    ...
  >
    children()
  </div>
}

pub view Legend() {
  <ul class="legend">
    <li><i class="price"></i>"Anyone's lowest price"</li>
    <li><i class="hers"></i>"Hers, if higher"</li>
    <li><i class="cost"></i>"Cost with gifts"</li>
    <li><i class="loss"></i>"Below cost"</li>
    <li><i class="valid"></i>"Coupon still valid"</li>
    <li><i class="carried"></i>"Claimed, and spent now"</li>
    <li><i class="untrue"></i>"False claim"</li>
  </ul>
}
