import ./state/plan
import ./timeline/timeline { Timeline }

view Page() {
  <div class="studio dark">
    <header><h1>{plan.show.title}</h1></header>
    <main>
      <section class="panel" aria-label="Timeline"><Timeline/></section>
    </main>
  </div>
}
