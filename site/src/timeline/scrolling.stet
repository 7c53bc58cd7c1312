// A long show scrolls sideways, under the tracks' labels.
import page

const margin = 30.0

// Goes just far enough to show a narrow element, so that the ruler doesn't leap under a pointer
// that's dragging it.
pub action bring_into_sight(selector: Text) {
  restart if running

  await next_draw()
  frame = page.rect("#scroller") else return
  sheet = page.rect("#scroller > *") else return
  ruler = page.rect("#ruler") else return
  wanted = page.rect(selector) else return
  (labels_width, middle) = (ruler.x - sheet.x, wanted.x + wanted.width / 2.0)
  in_sight = min(max(middle, frame.x + labels_width + margin), frame.x + frame.width - margin)
  if in_sight == middle { return }
  left = frame.x - sheet.x + middle - in_sight
  Window.scroll("scroller", left.to_int_clamped(0, 100_000), 0)
}
