// One clip on its track, which can be moved and resized by the pointer or the keys.
import page
import extra/sortable/dragging
import ../names { Words }
import ../rules/edits { Move }
import ../rules/show { Clip }
import ../rules/span { Grip }
import ../state/drag_preview
import ../state/editor
import ../state/notation
import ../state/plan
import ../state/rehearsal
import ../words
import ./captions { Room, per_minute }
import ./layout { Placed, percent }
import ./scrolling

pub view ClipBar(placed: Placed, room: Room) {
  live clip = placed.clip
  live drawn = placed.reach - @clip.span.start
  live mark = words.mark(plan.show, @clip.content, ", ")

  var grip = Grip.whole
  var grabbed_at = 0.0
  var was_dragged = false
  live drag = dragging.drag<Grip>(
    on.lift: lift(value),
    on.follow: follow(),
    on.drop: if drag_preview.finish() is some(move) { save_move(move) },
    on.cancel: drag_preview.clear(),
  )

  task call_off {
    run while @drag.is_lifted

    await Window.wait_for_key("Escape")
    drag_preview.clear()
    @drag.stop()
  }

  fn grab(part: Grip, event: PointerEvent) {
    event.stop_propagation()
    @was_dragged = false
    @grabbed_at = minute_under(event.client_x)
    @drag.begin(part, event.handle)
  }

  // The move that lifts a clip may already be a long one.
  fn lift(part: Grip) {
    (@grip, @was_dragged) = (part, true)
    follow()
  }

  fn follow() {
    minutes = (minute_under(@drag.pointer.x) - @grabbed_at).round().to_int_clamped(-999, 999)
    drag_preview.set(Move { clip: @clip.id, grip: @grip, minutes: i32(minutes) })
  }

  // The browser ends a drag with a click. One that a key makes has no count.
  fn open(event: PointerEvent) {
    if not @was_dragged or event.click_count == 0 { editor.edit_clip(@clip) }
  }

  <button
    class="clip plain"
    class.lifted={@drag.is_lifted}
    class.no-effect={plan.show.is_idle_flash(@clip.content)}
    aria-label="{words.name(plan.show, @clip.content).plain()}, {notation.times(@clip.span)}{@mark}"
    data-tip={if @drag.is_lifted { none } else { words.details(plan.show, @clip.content) }}
    style.left="{percent(@clip.span.start, plan.show.length)}%"
    style.width="{percent(@drawn, plan.show.length)}%"
    style.--row="{placed.row}"
    on.pointerdown={grab(:whole, event)}
    on.click={open(event)}
    on.touchmove={if @drag.is_lifted { event.prevent_default() }}
    on.keydown={press(@clip.id, event)}
  >
    <span class="body" style.width="{percent(@clip.span.length(), @drawn)}%">
      <Verdicts clip={@clip}/>
      <span class="edge at-start" on.pointerdown={grab(:start, event)}></span>
      <span class="edge at-end" on.pointerdown={grab(:end, event)}></span>
    </span>
    <Trail placed={placed}/>
    <span
      class="caption"
      style.left="{percent(room.left - @clip.span.start * per_minute, @drawn * per_minute)}%"
      style.max-width="{percent(room.right - room.left, @drawn * per_minute)}%"
    >
      <span id="caption-{@clip.id}" class="words">
        <Words phrase={words.caption(plan.show, @clip.content)}/>
      </span>
    </span>
    if @drag.is_lifted { <span class="readout">{notation.times(@clip.span)}</span> }
  </button>
}

// This is measured afresh each time, since the timeline may scroll during a drag.
fn minute_under(client_x: F64) -> F64 {
  ruler = page.rect("#ruler") else return 0.0
  (client_x - ruler.x) / max(ruler.width, 1.0) * F64(plan.show.length)
}

fn save_move(move: Move) { plan.change_or_panic(it => edits.move_clip(edit it, move)) }

// The arrows move a clip, or with Shift its end.
fn press(clip: Int, event: KeyEvent) {
  if event.ctrl or event.alt or event.meta { return }
  grip: Grip = if event.shift { :end } else { :whole }
  match event.key {
    "ArrowLeft" => save_move(Move { clip, grip, minutes: -1 })
    "ArrowRight" => save_move(Move { clip, grip, minutes: 1 })
    "Delete" | "Backspace" => plan.change_or_panic(it => edits.remove_clip(edit it, clip))
    else => return
  }

  scrolling.bring_into_sight(
    if grip is :end { ".clip:focus .at-end" } else { ".clip:focus .at-start" }
  )
  event.prevent_default()
  event.stop_propagation()
}

// For a coupon that's on the phone's receipt, this runs from her claim to when she buys.
view Trail(placed: Placed) {
  order = rehearsal.order else return
  line = order.lines.first_where(it => it.step.drop.id == placed.clip.id) else return
  start = placed.clip.span.start
  drawn = placed.reach - start

  <span
    class="trail"
    style.left="{percent(2 * (line.claimed_at - start) + 1, 2 * drawn)}%"
    style.width="{percent(order.bought_at - line.claimed_at, drawn)}%"
  ></span>
}

// Colors each stretch of a host's claim by whether it's true.
view Verdicts(clip: Clip) {
  :boast(boast) = clip.content else return
  checked = plan.audit_of(boast.product) else return

  for run in checked.verdicts key run.span.start {
    (start, end) = (max(run.span.start, clip.span.start), min(run.span.end, clip.span.end))
    if start >= end { continue }
    <span
      class="verdict"
      class.is-false={run.value is not :holds}
      style.left="{percent(start - clip.span.start, clip.span.length())}%"
      style.width="{percent(end - start, clip.span.length())}%"
    ></span>
  }
}
