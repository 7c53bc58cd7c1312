// One clip on its track.
import ../rules/show { Clip }
import ../state/plan
import ../words
import ./layout { Placed, percent }

pub view ClipBar(placed: Placed) {
  live clip = placed.clip
  live drawn = placed.reach - @clip.span.start

  <button
    class="clip plain"
    aria-label="{words.name(plan.show, @clip.content)}, {plan.times(@clip.span)}"
    style.left="{percent(@clip.span.start, plan.show.length)}%"
    style.width="{percent(@drawn, plan.show.length)}%"
    style.--row="{placed.row}"
  >
    <span class="body" style.width="{percent(@clip.span.length(), @drawn)}%">
      <Verdicts clip={@clip}/>
    </span>
    <span class="caption">{words.caption(plan.show, @clip.content)}</span>
  </button>
}

// Colors each stretch of a host's claim by whether it's true.
view Verdicts(clip: Clip) {
  :boast(boast) = clip.content else return
  checked = plan.audits.first_where(it => it.product.id == boast.product) else return

  for run in checked.verdicts key run.span.start {
    (start, end) = (max(run.span.start, clip.span.start), min(run.span.end, clip.span.end))
    if start >= end { continue }
    <span
      class="verdict"
      class.is-false={run.value is not :holds}
      style.left="{percent(start - clip.span.start, clip.span.length())}%"
      style.width="{percent(end - start, clip.span.length())}%"
    ></span>
  }
}
