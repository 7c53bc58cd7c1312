// The ruler and the tracks.
import icons { Icon }
import page
import ../state/editor
import ../state/plan
import ../state/rehearsal
import ../words
import ./captions
import ./clip_bar { ClipBar }
import ./layout { Track }
import ./price_lane { Legend, PriceLane }
import ./ruler { Overlay, Ruler }
import ./scrolling
import ./transport { Transport }

pub view Timeline() {
  var lane_width = 0.0

  task watch_lanes {
    await page.watch_rect("#ruler", box => @lane_width = box?.width else 0.0)
  }

  task follow_playhead {
    restart on rehearsal.now

    scrolling.bring_into_sight("#playhead")
  }

  // The browser takes a clip under the labels to be in sight, and doesn't know of a slider's flag.
  fn follow_focus(event: KeyEvent) {
    if event.key == "Tab" {
      scrolling.bring_into_sight(".clip:focus .at-start, :focus + .flag")
    }
  }

  <Transport/>
  <div id="scroller" class="scroller" on.keyup={follow_focus(event)}>
    <div class="sheet" style.--minutes="{plan.show.length}">
      <Ruler/>
      for track in Track.all key track { <TrackRow track={track} lane_width={@lane_width}/> }
      for checked in plan.audits key checked.product.id {
        <PriceLane checked={checked} lane_width={@lane_width}/>
      }
      <Overlay/>
    </div>
  </div>
  if plan.show.products.is_empty() { <FirstSteps/> } else { <Legend/> }
}

view FirstSteps() {
  <div class="first-steps">
    <p>"Start with something to sell. Then give it a segment, and drop a few coupons."</p>
    <button class="primary" on.click={editor.add_product()}>"Add the first product"</button>
  </div>
}

view TrackRow(track: Track, lane_width: F64) {
  live clips = layout.place(plan.show, track)
  live rows = (@clips.map(it => it.row).max() else 0) + 1

  var caption_widths = Map<Int, F64>()
  live texts = @clips.map(it => (it.clip.id, words.caption(plan.show, it.clip.content)))
  live rooms = captions.arrange(@clips, @caption_widths, plan.show.length)

  // Each gets a pixel to spare, so that the browser's rounding never cuts it.
  task measure_captions {
    run while lane_width > 0.0
    restart on @texts, lane_width

    await next_draw()
    var widths = Map<Int, F64>()
    for (id, _) in @texts {
      if page.rect("#caption-{id}") is some(box) { widths[id] = (box.width + 1.0) / lane_width }
    }

    @caption_widths = widths
  }

  fn add_where_clicked(event: PointerEvent) {
    if not event.target_is_self or plan.show.products.is_empty() { return }
    editor.add_clip(track, layout.minute_at(plan.show, event.x, event.width))
  }

  <div class="timeline-row track tint-{track.name}" role="group" aria-label={track.label}>
    <div class="row-label">
      <TrackIcon track={track}/>
      <span>{track.label}</span>
      <button
        class="ghost icon small add"
        aria-label="Add a {track.noun}"
        data-tip="Add at the playhead"
        disabled={plan.show.products.is_empty()}
        on.click={editor.add_clip(track, rehearsal.now)}
      >
        <Icon name={icons.plus}/>
      </button>
    </div>
    <div class="lane" tabindex="-1" style.--rows="{@rows}" on.dblclick={add_where_clicked(event)}>
      for placed in @clips key placed.clip.id {
        <ClipBar placed={placed} room={@rooms[placed.clip.id]}/>
      }
    </div>
  </div>
}

view TrackIcon(track: Track) {
  match track {
    :segment => <Icon name={icons.clapperboard}/>
    :flash => <Icon name={icons.zap}/>
    :coupon => <Icon name={icons.ticket}/>
    :gift => <Icon name={icons.gift}/>
    :boast => <Icon name={icons.megaphone}/>
  }
}
