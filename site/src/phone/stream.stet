// The picture at the top of the phone: who's on air, what's dropping, and what the host says.
import ../names { Name }
import ../rules/show { Product }
import ../rules/verdicts { Verdict }
import ../state/notation
import ../state/plan
import ../state/rehearsal
import ../words

pub view Stream() {
  live on_air = plan.show.on_air(rehearsal.now)

  <div class="stream" style.--hue="{(@on_air?.id else 0) % 360 * 47 + 230}">
    <div class="top">
      <span class="live">"LIVE"</span>
      <span class="title"><Name name={@on_air?.name else plan.show.title}/></span>
      <span>{notation.time(rehearsal.now)}</span>
    </div>
    <span class="star" aria-hidden="true" key={@on_air?.id}>{@on_air?.emoji else "🎙️"}</span>
    <div class="bubbles">
      for drop in plan.show.drops() if drop.span.has(rehearsal.now) {
        <p class="drop">
          "🎟️ "<Name name={drop.coupon.name}/>
          ": {words.discount(plan.show.currency, drop.coupon.discount)}"
        </p>
      }
      for checked in plan.audits key checked.product.id {
        if checked.verdicts.first_where(run => run.span.has(rehearsal.now)) is some(run) {
          <HostSays product={checked.product} verdict={run.value}/>
        }
      }
    </div>
  </div>
}

view HostSays(product: Product, verdict: Verdict) {
  <p class="says">
    <span>"“"<Name name={product.name}/>": lowest tonight!” "</span>
    if verdict is :holds { <b class="true">"True"</b> } else { <b class="false">"False"</b> }
  </p>
}
