// Windows that edit the show before they've heard what the others saved.
import json
import test_tabs { BrowserTab, css, open_blank_tab, wait }
import ../rules/coupon { Coupon, Kind }
import ../rules/money { Money }
import ../rules/sample { friday_night }
import ../rules/show { Clip, Product, Segment, Show }
import ../rules/span { Span }

with test_tabs

const message = "Another tab saved at the same time, and a change made here was lost."

// A busy window reads its own copy of the storage, which lags behind. So each of these is in a
// browser of its own, and the test carries the saves between them. `heard` has the place in `saves`
// of the one that each window holds.
data Windows { tabs: List<BrowserTab>, saves: List<Text>, heard: List<Int> }

fn open_windows(count: Int, plan: Show) -> Windows {
  tabs = List.filled_by(count, at => {
    tab = open_blank_tab(browser: "window {at}")
    tab.store(:local, "show", json.encode(plan))
    tab.visit("/")
    tab
  })

  Windows { tabs, saves: [json.encode(plan)], heard: List.filled(count, 0) }
}

// A window that saves never sees the saves that it has overwritten.
fn Windows.act(edit self, at: Int, steps: fn(BrowserTab)) {
  steps(@tabs[at])
  before = @saves[@heard[at]]
  stored = @tabs[at].stored(:local, "show") else panic("a show is saved")
  if stored == before { return }
  @saves.push(stored)
  @heard[at] = @saves.size - 1
}

fn Windows.hear(edit self, at: Int, save: Int) {
  text = copy @saves[save]
  @heard[at] = save
  @act(at, tab => {
    tab.store(:local, "show", text)
    wait(100ms)
  })
}

fn Windows.catch_up(edit self, at: Int) {
  if @heard[at] < @saves.size - 1 { @hear(at, @saves.size - 1) }
}

// The windows have to come to rest, and not answer each other's saves for ever.
fn Windows.settle(edit self) {
  for _ in 0..2 {
    for at in 0..@tabs.size { @catch_up(at) }
  }

  expect @heard.all(save => save == @saves.size - 1)
}

fn nudge(tab: BrowserTab, coupon: Str, key: Str) {
  tab.press_in(css(".clip[aria-label^='{coupon} coupon']"), key)
}

fn has_message(tab: BrowserTab) -> Bool { tab.has_text(css("body"), message) }

fn large_show() -> Show {
  products = List.filled_by(20, id => Product {
    id,
    name: "P{id}",
    emoji: "📦",
    list_price: Money.units((200 + id) * 100),
    cost: 150,
    limit: 10,
  })

  segments = products.map(it => Clip {
    id: 100 + it.id,
    span: Span { start: 0, end: 360 },
    content: :segment(Segment { product: it.id }),
  })

  coupons = List.filled_by(24, id => {
    kind = Kind.all[id % 4]
    coupon = Coupon {
      name: "C{id}",
      kind,
      discount: :amount(Money.units((3 + id) * 100)),
      valid_for: 5,
      is_paid_back: kind is :platform,
    }

    Clip { id, span: Span { start: 2 * id, end: 300 + 2 * id }, content: :coupon(coupon) }
  })

  Show { title: "Large", starts_at: 20 * 60, length: 360, products, clips: segments + coupons }
}

test "a move is kept though a busy window goes on saving its own" {
  set_time_limit(5m)
  var windows = open_windows(2, large_show())
  for _ in 0..6 { windows.act(0, tab => nudge(tab, "C0", "right")) }
  windows.catch_up(1)
  windows.act(1, tab => nudge(tab, "C1", "right"))
  for _ in 0..4 { windows.act(0, tab => nudge(tab, "C0", "right")) }
  windows.settle()
  for tab in windows.tabs {
    for is_reloaded in [false, true] {
      if is_reloaded { tab.reload() }
      expect tab.texts(css("h1")) == ["Large"] and not has_message(tab)
      expect tab.is_visible("C0 coupon, 20:10–01:10") and tab.is_visible("C1 coupon, 20:03–01:03")
    }
  }
}

test "of two moves of one coupon at once, the window whose move is gone says so until that's closed" {
  var windows = open_windows(2, friday_night)
  windows.act(0, tab => nudge(tab, "Welcome", "left"))
  windows.act(1, tab => nudge(tab, "Welcome", "right"))
  windows.settle()
  for tab in windows.tabs { expect tab.is_visible("Welcome coupon, 20:03–20:08") }

  windows.act(0, tab => nudge(tab, "Early bird", "right"))
  windows.settle()
  wait(10m)
  [loser, winner] = windows.tabs else panic("there are two")
  expect has_message(loser) and not has_message(winner)
  loser.reload()
  expect has_message(loser)
  loser.click("Dismiss")
  wait(1s)
  expect not has_message(loser)
  loser.reload()
  expect not has_message(loser)
}

test "an edit that follows another tab's isn't taken for a loss" {
  (first, second) = (test_tabs.open_tab("/"), test_tabs.open_tab("/"))
  nudge(first, "Welcome", "right")
  wait(1s)
  nudge(second, "Welcome", "left")
  wait(1s)
  for tab in [first, second] {
    expect tab.is_visible("Welcome coupon, 20:02–20:07") and not has_message(tab)
  }
}
