// One clip on its track.
import ../state/plan
import ../words
import ./layout { Placed, percent }

pub view ClipBar(placed: Placed) {
  live clip = placed.clip
  live drawn = placed.reach - @clip.span.start

  <button
    class="clip plain"
    aria-label="{words.name(plan.show, @clip.content)}, {plan.times(@clip.span)}"
    style.left="{percent(@clip.span.start, plan.show.length)}%"
    style.width="{percent(@drawn, plan.show.length)}%"
    style.--row="{placed.row}"
  >
    <span class="body" style.width="{percent(@clip.span.length(), @drawn)}%"></span>
    <span class="caption">{words.caption(plan.show, @clip.content)}</span>
  </button>
}
