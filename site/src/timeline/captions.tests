import random
import test_tabs { BrowserTab, css, wait }
import ../helpers { coupon_drop, mug, mug_claim, mug_show, open_show, save_form }
import ../rules/show { Content, Flash, Gift, Segment, Show }
import ../rules/span { Minute }
import ./measuring { axis_of, right_of }

with test_tabs

const flash: Content = :flash(Flash { product: mug.id, price: 15.50 })
const tea: Content = :gift(Gift { product: mug.id, name: "Tea", cost: 1 })

fn open_long(plan: Show) -> BrowserTab {
  tab = open_show(Show { ..plan, length: 180 })
  tab.resize(1440, 900)
  wait(1s)
  tab
}

fn is_any_cut(tab: BrowserTab) -> Bool { tab.overflows_horizontally(css(".caption")) }

test "short clips in a long show can be read whole, and their bars cover just their minutes" {
  tab = open_long(mug_show([(8, 13, flash), (8, 11, tea)]))
  expect tab.texts(css(".caption")) == ["☕ Mug", "☕ $15.50", "☕ Tea"]
  expect not is_any_cut(tab)
  axis = axis_of(tab, length: 180)
  expect tab.bounding_boxes(css(".clip")).map(bar => axis.minutes(bar))
    == [(0.0, 20.0), (8.0, 13.0), (8.0, 11.0)]
}

test "captions keep clear of a clip that touches theirs, and each bar opens its own clip" {
  tab = open_long(mug_show([(8, 13, flash), (13, 18, flash)]))
  [first, second] = tab.bounding_boxes(css(".tint-flash .caption")) else panic("there are two")
  [first_bar, second_bar] = tab.bounding_boxes(css(".tint-flash .clip")) else panic("there are two")
  expect not first.overlaps(second) and not first.overlaps(second_bar)
  expect not second.overlaps(first_bar)
  expect not is_any_cut(tab)
  for (from, until) in [("20:08", "20:13"), ("20:13", "20:18")] {
    tab.click("Mug flash price, {from}–{until}")
    expect tab.value("From") == from
    tab.click("Cancel")
  }
}

test "a caption at the end of the show uses the room before its clip" {
  tab = open_long(mug_show([(179, 180, flash)]))
  (caption, ruler) =
    (tab.bounding_box(css(".tint-flash .caption")), tab.bounding_box(css("#ruler")))
  expect not is_any_cut(tab) and caption.x + caption.width <= ruler.x + ruler.width
}

test "a caption with no room is cut short, until room is made" {
  tab = open_long(mug_show([(0, 20, flash), (20, 23, flash), (23, 40, flash)]))
  expect is_any_cut(tab)
  tab.press_in("Mug flash price, 20:00–20:20", "delete")
  expect not is_any_cut(tab)
}

test "a caption that's reworded is given the room that it now needs" {
  tab = open_long(mug_show([(177, 180, tea)]))
  save_form(tab, :clip("Tea gift, 22:57–23:00"), [:enter("Gift", "A tin of breakfast tea")])
  expect tab.texts(css(".tint-gift .caption")) == ["☕ A tin of breakfast tea"]
  expect not is_any_cut(tab)
}

test "a flash's caption is given room for its mark when the list price falls under it" {
  tab = open_long(mug_show([(177, 180, flash)]))
  save_form(tab, :product("Mug"), [:enter("List price", "15")])
  expect tab.texts(css(".tint-flash .caption")) == ["☕ $15.50 · no effect"]
  expect not is_any_cut(tab)
}

// Short clips on every track, of which some touch, some overlap and some end with the show.
fn crowded_show(seed: u64) -> Show {
  var rng = random.new(seed), clips = List<(Minute, Minute, Content)>()
  length = 20 + rng.below(200)
  for at in 0..50 {
    start = rng.below(length)
    name = "Tea ".repeat(rng.below(6)) + "pot"
    coupon = coupon_drop(name, :amount(1), valid_for: 1 + rng.below(20))
    content: Content = match at % 5 {
      0 => :segment(Segment { product: mug.id })
      1 => flash
      2 => coupon
      3 => :gift(Gift { product: mug.id, name, cost: 1 })
      else => mug_claim
    }

    clips.push((start, min(length, start + 1 + rng.below(8)), content))
  }

  Show { ..mug_show(clips), length }
}

test "a caption covers nothing else, and is whole unless its row has no room" {
  set_time_limit(120s)
  seed = each(0..24)
  tab = open_show(crowded_show(u64(seed)))
  tab.resize([390, 1024, 1440, 1920][seed % 4], 900)
  wait(1s)
  ruler = tab.bounding_box(css("#ruler"))
  (bars, captions) = (tab.bounding_boxes(css(".clip")), tab.bounding_boxes(css(".caption")))
  whole_words = tab.bounding_boxes(css(".caption .words"))

  // The browser rounds each edge to a sixty-fourth of a pixel.
  rounding = 0.1
  for at, bar in bars {
    // The stretch around this clip that no other clip or caption in its row has taken.
    var from = ruler.x, to = right_of(ruler)
    for other_at, other in bars {
      if other_at == at or other.y != bar.y { continue }
      if other.x < bar.x {
        from = max(from, max(right_of(other), right_of(captions[other_at])))
      } else {
        to = min(to, min(other.x, captions[other_at].x))
      }
    }

    (caption, needed) = (captions[at], whole_words[at].width)
    expect from - rounding <= caption.x and right_of(caption) <= to + rounding
    expect caption.x <= right_of(bar) and bar.x <= right_of(caption)

    // The page may keep a pixel or two to spare.
    if needed + 2.0 <= to - from { expect needed <= caption.width }
  }
}
