// The ruler, and the two marks that slide along it. Each mark is an unseen slider with a flag drawn
// over its thumb, so it has the browser's own keys and touch.
import icons { Icon }
import ../state/notation
import ../state/plan
import ../state/rehearsal
import ./layout { percent }
import ./scrolling

pub view Ruler() {
  <div class="timeline-row">
    <div class="row-label muted"><Icon name={icons.clock}/><span>"Playhead"</span></div>
    <div id="ruler" class="lane ruler">
      for minute in layout.round_times(plan.show) {
        <span class="round-time" style.left="{percent(minute, plan.show.length)}%">
          {notation.time(minute)}
        </span>
      }
      <Mark label="Playhead" minute={rehearsal.now} on.move={rehearsal.seek(value)}/>
    </div>
  </div>
  <div class="timeline-row">
    <div class="row-label muted"><Icon name={icons.user}/><span>"Viewer joins"</span></div>
    <div class="lane arrival">
      <span class="watching" style.left="{percent(rehearsal.joined, plan.show.length)}%"></span>
      <Mark label="Viewer joins" minute={rehearsal.joined} on.move={move_arrival(value)}/>
    </div>
  </div>
}

fn move_arrival(minute: Int) {
  rehearsal.join_at(minute)
  scrolling.bring_into_sight(".arrival .flag")
}

view Mark(label: Str, minute: Int, on.move: Int) {
  <input
    type="range"
    aria-label={label}
    aria-valuetext={notation.time(minute)}
    min="0"
    max={rehearsal.last_minute()}
    value={minute}
    on.input={on.move(value)}
  />
  <span class="flag" aria-hidden="true" style.--at="{percent(minute, plan.show.length)}%">
    {notation.time(minute)}
  </span>
}

// The playhead's line, and the shade over what the viewer didn't see.
pub view Overlay() {
  <div class="overlay">
    <div class="unseen" style.width="{percent(rehearsal.joined, plan.show.length)}%"></div>
    <div id="playhead" style.left="{percent(rehearsal.now, plan.show.length)}%"></div>
  </div>
}
