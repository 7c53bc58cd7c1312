// The lists of prices below cost, of the host's claims, and of flash prices that do nothing.
import icons { Icon }
import ../names { Name, Words }
import ../rules/order { Order }
import ../rules/show { Product }
import ../state/notation
import ../state/rehearsal
import ./report { Finding, Topic }

pub view Findings() {
  if report.needs_orders_note {
    <p class="note"><Icon name={icons.info}/>{report.orders_note}</p>
  }
  for topic in Topic.all key topic {
    found = report.about(topic)
    if found.is_empty() and topic is :idle_flash | :true_claim { continue }
    <section class="topic topic-{topic.name}">
      <h2>{topic.heading}</h2>
      if found.is_empty() and report.all_clear(topic) is some(all_clear) {
        <p class="all-clear"><Icon name={icons.circle_check}/>{all_clear}</p>
      }
      <ul>
        for finding in found key (finding.product.id, finding.span.start, finding.clip) {
          <Card finding={finding}/>
        }
      </ul>
    </section>
  }
}

view Card(finding: Finding) {
  <li class="finding">
    <h3>
      "{finding.product.emoji} "<Name name={finding.product.name}/>" "
      <time>{notation.times(finding.span)}</time>
    </h3>
    <p>{finding.text}</p>
    if finding.evidence is some(order) {
      <Route order={order}/>
      <Replay
        product={finding.product}
        order={order}
        about="{finding.product.name}, {notation.times(finding.span)}"
      />
    }
  </li>
}

pub view Route(order: Order) {
  <ol class="route">
    for i, step in report.route(order) key i { <li><Words phrase={step}/></li> }
  </ol>
}

pub view Replay(product: Product, order: Order, about: Str) {
  <button
    class="small replay"
    aria-label="Show on phone: {about}"
    on.click={rehearsal.replay(product, order)}
  >
    <Icon name={icons.smartphone}/>"Show on phone"
  </button>
}

// A count of what's wrong, which stays in sight while the timeline is being changed.
pub view Tally() {
  live losses = report.about(:loss).size
  live false_claims = report.about(:false_claim).size

  <div class="tally" role="status">
    <span class="topic-loss" class.clear={@losses == 0}>
      "{@losses.with_noun("price", "prices")} below cost"
    </span>
    <span class="topic-false_claim" class.clear={@false_claims == 0}>
      {@false_claims.with_noun("false claim", "false claims")}
    </span>
  </div>
}
