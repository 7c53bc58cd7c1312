import random
import ./edits { Move }
import ./random_shows { bulk_show, with_ticks }
import ./sample { friday_night }

fn any_show(seed: u64) -> Show { with_ticks(bulk_show(seed), seed) }

test "an edit that meets no other comes through exactly, even one that replaces the show" (
  seed: u64,
  other_seed: u64,
) {
  (was, changed) = (any_show(seed), any_show(other_seed))
  expect merge(was, changed, was) == changed
  expect merge(was, was, changed) == changed
}

test "edits to different clips give the show that one tab would by making them all" (seed: u64) {
  was = any_show(seed)
  var rng = random.stream(seed, 7), tabs = [copy was, copy was], alone = copy was
  for clip in was.clips {
    (side, sort) = (rng.below(2), rng.below(4))
    for is_alone in [false, true] {
      edit plan = if is_alone { alone } else { tabs[side] }
      match sort {
        0 => edits.remove_clip(edit plan, clip.id)
        1 => edits.move_clip(edit plan, Move { clip: clip.id, grip: :whole, minutes: 1 })
        2 => edits.put_clip(edit plan, Clip { ..clip, id: 1000 + clip.id })
        else => {}
      }
    }
  }

  merged = merge(was, tabs[0], tabs[1])
  expect merged.clips.sorted_by(it => it.id) == alone.clips.sorted_by(it => it.id)
  expect Show { ..merged, clips: was.clips } == was
}

test "two moves of one clip clash, even to the same minute, and two deletions don't" {
  var moved = copy friday_night, without = copy friday_night
  edits.move_clip(edit moved, Move { clip: 9, grip: :whole, minutes: 1 })
  edits.remove_clip(edit without, 9)
  expect merge(friday_night, moved, moved) fails Clash {}
  expect merge(friday_night, moved, without) fails Clash {}
  expect merge(friday_night, without, moved) fails Clash {}
  expect merge(friday_night, without, without) == without
}

test "a clip that's moved past the end that the other tab set is a clash" {
  was = Show { ..friday_night, length: 100 }
  var moved = copy was
  edits.move_clip(edit moved, Move { clip: 4, grip: :end, minutes: 1 })
  expect merge(was, moved, friday_night) fails Clash {}
}

test "every field of a product or a clip is kept when the other tab changes another" (
  product: Product,
  content: Content,
  other: Content,
) {
  was = sample.serum
  mine = Product { ..product, id: was.id, list_price: was.list_price }
  theirs = Product { ..was, list_price: 1 }
  expect was.merged(mine, theirs) == Product { ..mine, list_price: 1 }
  expect was.merged(theirs, mine) == Product { ..mine, list_price: 1 }

  clip = Clip { ..friday_night.clips[0], content }
  (changed, moved) =
    (Clip { ..clip, content: other }, Clip { ..clip, span: friday_night.clips[1].span })
  expect clip.merged(changed, moved) == Clip { ..moved, content: other }
  expect clip.merged(moved, changed) == Clip { ..moved, content: other }
}
