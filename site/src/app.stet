import widgets/tooltips
import ./phone/phone { Preview }
import ./state/plan
import ./timeline/timeline { Timeline }

view Page() {
  <div class="studio dark">
    <header><h1>{plan.show.title}</h1></header>
    <main>
      <section class="panel timeline" aria-label="Timeline"><Timeline/></section>
      <aside aria-label="Phone preview"><Preview/></aside>
    </main>
    <tooltips.Tooltips/>
  </div>
}
