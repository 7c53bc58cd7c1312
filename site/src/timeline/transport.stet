// The buttons that move the playhead and the viewer.
import icons { Icon }
import ../state/notation
import ../state/plan
import ../state/rehearsal

pub view Transport() {
  <div class="transport">
    <button
      class="ghost icon"
      aria-label="Back a minute"
      on.click={rehearsal.seek(rehearsal.now - 1)}
    >
      <Icon name={icons.chevron_left}/>
    </button>
    <button
      class="primary icon"
      aria-label={if rehearsal.is_playing { "Pause" } else { "Play" }}
      on.click={rehearsal.play_or_pause()}
    >
      if rehearsal.is_playing { <Icon name={icons.pause}/> } else { <Icon name={icons.play}/> }
    </button>
    <button
      class="ghost icon"
      aria-label="Forward a minute"
      on.click={rehearsal.seek(rehearsal.now + 1)}
    >
      <Icon name={icons.chevron_right}/>
    </button>
    <span class="clock">{notation.time(rehearsal.now)}</span>
    if not plan.show.drops().is_empty() {
      <span class="hint">"Drag a coupon and watch the prices move. Click it to edit."</span>
    }
    <div class="viewer">
      <span class="joined">"Viewer joined at " <b>{notation.time(rehearsal.joined)}</b></span>
      <button class="small" disabled={rehearsal.joined == 0} on.click={rehearsal.join_at(0)}>
        "Join at the start"
      </button>
      <button
        class="small"
        disabled={rehearsal.joined == rehearsal.now}
        on.click={rehearsal.join_at(rehearsal.now)}
      >
        "Join now"
      </button>
    </div>
  </div>
}
