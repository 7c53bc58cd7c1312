import random
import ./edits { Move }
import ./sample { friday_night }

// `heard` is the place, among all the saves, of the one that the tab holds.
data Tab { journal: Journal, heard: Int = 0, has_lost: Bool = false }

fn Tab.take_in(edit self, edit saves: List<Saved>, at: Int) {
  var saved = copy saves[at]
  if @journal.add_missing_edits(edit saved) is :some_lost { @has_lost = true }
  @heard = at
  if saved == saves[at] { return }
  saves.push(saved)
  @heard = saves.size - 1
}

// Each press moves a coupon a minute later, so the show tells how many were kept.
test "every press of a key is kept just once, unless a tab that moved that coupon says it lost one" (
  seed: u64,
) {
  var rng = random.new(seed), saves: List<Saved> = [Saved { show: Flat(friday_night) }]
  var tabs = List.filled_by(2 + rng.below(3), id => Tab { journal: Journal(id) })
  var presses = List<(Int, Int)>()
  (is_shared, is_prompt) = (rng.below(2) == 0, rng.below(4) == 0)
  for _ in 0..40 {
    at = rng.below(tabs.size)
    edit tab = tabs[at]
    unheard = saves.size - 1 - tab.heard
    delay = if is_prompt { 0 } else { rng.below(unheard + 1) }
    tab.take_in(edit saves, saves.size - 1 - delay)
    if rng.below(2) == 0 { continue }
    clip = 9 + if is_shared { rng.below(4) } else { at }
    var moved = copy saves[tab.heard].show.value
    edits.move_clip(edit moved, Move { clip, grip: :whole, minutes: 1 })
    tab.journal.record(Edit { before: saves[tab.heard].show.value, after: moved })
    tab.take_in(edit saves, tab.heard)
    presses.push((at, clip))
  }

  for edit tab in tabs { tab.take_in(edit saves, saves.size - 1) }
  settled = saves.size
  for edit tab in tabs { tab.take_in(edit saves, saves.size - 1) }
  expect saves.size == settled

  if is_prompt or not is_shared { expect tabs.all(tab => not tab.has_lost) }
  for at, was in friday_night.clips {
    pressed_in = presses.filter(it => it.1 == was.id).map(it => it.0)
    kept = saves[settled - 1].show.value.clips[at].span.start - was.span.start
    expect kept == pressed_in.size
      or (kept < pressed_in.size and pressed_in.any(it => tabs[it].has_lost))
  }
}
