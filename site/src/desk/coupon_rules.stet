// The order that discounts are applied in, and which kinds of coupon can be combined.
import extra/sortable { Sortable }
import ../names { Name }
import ../rules/coupon { Kind }
import ../state/plan

const pairs: List<(Kind, Kind)> = Kind.all.flat_map(a => Kind.all[Int(a) + 1..].map(b => (a, b)))

fn reorder(move: sortable.Move<Kind>) {
  var sequence: List<Kind> = plan.show.stacking.sequence
  move.apply(edit sequence, kind => kind)
  plan.change_or_panic(it => it.stacking.sequence = sequence)
}

view CouponsOf(kind: Kind) {
  drops = plan.show.drops().filter(drop => drop.coupon.kind == kind)

  if drops.is_empty() { "None in this show" }
  for at, drop in drops {
    if at > 0 { ", " }
    <Name name={drop.coupon.name}/>
  }
}

pub view CouponRules() {
  <div class="coupon-rules">
    <section>
      <h2>"Order of discounts"</h2>
      <p>
        "A flash price comes first. Then each coupon works on what's left, and its minimum spend is "
        "checked against that. Percentages are rounded down to the smallest coin."
      </p>
      <Sortable
        items={plan.show.stacking.sequence}
        id={kind => kind}
        name={kind => kind.label}
        label="Order of discounts"
        on.move={reorder(value)}
      >
        view row(kind) {
          <span class="kind">
            <b>"{plan.show.stacking.rank(kind) + 1}. {kind.label} "</b>
            <small><CouponsOf kind={kind}/></small>
          </span>
        }
      </Sortable>
    </section>
    <section>
      <h2>"What can be combined"</h2>
      <p>
        "An order takes at most one coupon of each kind. Switch a pair off to keep it out of the same order."
      </p>
      <div class="pairs">
        for (a, b) in pairs key (a, b) {
          <label>
            <input
              type="checkbox"
              role="switch"
              checked={plan.show.stacking.combines(a, b)}
              on.change={plan.change_or_panic(it => it.stacking.set_combines(a, b, checked))}
            />
            "{a.label} + {b.label}"
          </label>
        }
      </div>
    </section>
  </div>
}
