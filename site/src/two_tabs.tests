// Tabs that share a show: first taking turns, then with a form open while another saves, and last
// editing before they've heard what the others saved.
import json
import random
import test_tabs { BrowserTab, css, open_tab, wait }
import ./helpers {
  FormName, Input, deleting, findings, lost_edit_message, nudge, open_file, open_show, opening,
  perform, reports_lost_edit, save_form, saved_show, saving,
}
import ./rules/coupon { Coupon, Kind }
import ./rules/money { Money }
import ./rules/sample { friday_night }
import ./rules/show { Clip, Gift, Product, Segment, Show }
import ./rules/span { Span }

with test_tabs

test "two tabs keep each other's changes, and one can't undo over the other's" {
  (first, second) = (open_tab("/"), open_tab("/"))
  first.press_in("Welcome coupon, 20:02–20:07", "right")
  wait(1s)
  second.press_in("Face mask gift, 20:06–20:18", "left")
  wait(1s)
  for tab in [first, second] {
    expect tab.is_visible("Welcome coupon, 20:03–20:08")
      and tab.is_visible("Face mask gift, 20:05–20:17")
  }

  expect first.is_disabled("Undo") and not second.is_disabled("Undo")
}

test "an edit that follows another tab's isn't taken for a loss" {
  (first, second) = (open_tab("/"), open_tab("/"))
  nudge(first, "Welcome", "right")
  wait(1s)
  nudge(second, "Welcome", "left")
  wait(1s)
  for tab in [first, second] {
    expect tab.is_visible("Welcome coupon, 20:02–20:07") and not reports_lost_edit(tab)
  }
}

test "a form that's open while another tab edits keeps that edit when it's saved" {
  (first, second) = (open_tab("/"), open_tab("/"))
  perform(first, opening(:settings))
  first.type("Title", "Saturday")
  second.press_in("Welcome coupon, 20:02–20:07", "right")
  wait(1s)
  first.click("Save")
  wait(1s)
  for tab in [first, second] {
    expect tab.texts(css("h1")) == ["Saturday"] and tab.is_visible("Welcome coupon, 20:03–20:08")
  }
}

test "a coupon's form doesn't take back a move that another tab made while it was open" {
  (first, second) = (open_tab("/"), open_tab("/"))
  first.click("Welcome coupon, 20:02–20:07")
  first.type("Name", "Hello")
  second.press_in("Welcome coupon, 20:02–20:07", "right")
  wait(1s)
  first.click("Save")
  wait(1s)
  for tab in [first, second] { expect tab.is_visible("Hello coupon, 20:03–20:08") }
}

test "a clip whose form is open moves with the rest when another tab moves the show" {
  (first, second) = (open_tab("/"), open_tab("/"))
  first.click("Welcome coupon, 20:02–20:07")
  save_form(second, :settings, [:enter("Starts at", "19:30")])
  wait(1s)
  first.click("Save")
  expect first.is_visible("Welcome coupon, 19:32–19:37")
}

test "a coupon can't be saved for a product that another tab has just deleted" {
  (first, second) = (open_tab("/"), open_tab("/"))
  first.click("Audio deal coupon, 20:24–20:28")
  perform(second, deleting(:product("Headphones")))
  wait(1s)
  expect first.value("Product") != ""
  first.click("Save")
  expect first.is_visible("Something on the timeline is for a product that isn't in the show.")
  expect first.count(css(".clip")) == 15
}

test "saving a gift that another tab deleted brings it back, and nothing is lost" {
  (first, second) = (open_tab("/"), open_tab("/"))
  perform(first, opening(:clip("Travel case")) + [:enter("Cost to you", "7")])
  perform(second, deleting(:clip("Travel case")))
  wait(1s)
  first.click("Save")
  wait(1s)
  for tab in [first, second] {
    expect tab.is_visible("Travel case gift, 20:36–20:48") and not reports_lost_edit(tab)
    expect findings(tab, "loss")[..6] == [
      "20:32–20:36",
      "It sells for $71.40 and costs $78.00, so you lose $6.60 an order.",
      "20:36–20:40",
      "It sells for $71.40 and costs $85.00 with gifts, so you lose $13.60 an order.",
      "20:40–20:42",
      "It sells for $84.00 and costs $85.00 with gifts, so you lose $1.00 an order.",
    ]
  }
}

// Only a file that was written by hand can give a clip's id to another sort of clip.
test "a clip's form shows the fields that it would save, if another tab's file changes its track" {
  (first, second) = (open_tab("/"), open_tab("/"))
  perform(first, opening(:clip("Headphones flash price")))
  var plan = friday_night
  plan.clips[5].content = :gift(Gift { product: 2, name: "Strap", cost: 4 })
  open_file(second, json.encode(plan))
  second.click("Replace")
  wait(1s)
  expect first.texts(css("dialog h2")) == ["Edit the gift"] and first.value("Cost to you") == "4.00"
  first.click("Save")
  expect first.count(css("dialog")) == 0 and saved_show(first) == plan
}

// A form, and a new value for each of its fields.
data Rewrite { form: FormName, entries: List<Input> }

fn of_clip(words: Str, more: [Input]) -> Rewrite {
  shared: List<Input> = [
    :enter("Product", "Espresso Maker"), :enter("From", "20:01"), :enter("Until", "21:29"),
  ]
  Rewrite { form: :clip(words), entries: shared + more }
}

const rewrites: List<Rewrite> = [
  Rewrite {
    form: :settings,
    entries: [
      :enter("Title", "Saturday"), :enter("Starts at", "09:15"), :enter("Length", "100"),
      :enter("Currency", "€ Euro"),
    ],
  },
  Rewrite {
    form: :product("Headphones"),
    entries: [
      :enter("Name", "Earbuds"), :enter("List price", "140"), :enter("Cost to you", "90"),
      :enter("Limit per order", "4"), :click("🎮"),
    ],
  },
  of_clip("Headphones segment", [:click("Stays on sale until the show ends")]),
  of_clip("Headphones flash price", [:enter("Flash price", "95")]),
  of_clip("Face mask gift", [:enter("Gift", "Comb"), :enter("Cost to you", "1")]),
  of_clip("Headphones claim", []),
  of_clip("Early bird coupon", [
    :enter("Name", "Lark"),
    :enter("Discount", "A fixed amount"),
    :enter("Valid for", "9"),
    :enter("Percent off", "12"),
    :enter("Kind", "Brand"),
    :enter("Most off", "7"),
    :enter("Minimum spend", "50"),
    :click("Works on flash prices"),
    :click("Paid back to me"),
  ]),
]

fn open_form(form: FormName, browser: Str = "tab") -> BrowserTab {
  tab = open_tab("/", browser: browser)
  perform(tab, opening(form))
  tab
}

test "two tabs that each change a field save the show that one would by changing both" {
  set_time_limit(120s)
  chosen = rewrites[each(0..rewrites.size)]
  at = each(0..chosen.entries.size)
  (early, late) = (chosen.entries[at], chosen.entries[(at + 1) % chosen.entries.size])

  // A field that's added to a form has to be added here too.
  alone = open_form(chosen.form, browser: "alone")
  expect alone.count(css("dialog :is(input, select, .pictures)")) == chosen.entries.size
  perform(alone, [early, late, :click("Save")])

  (first, second) = (open_form(chosen.form), open_form(chosen.form))
  perform(first, [early])
  perform(second, [late])
  for tab in [first, second] {
    tab.click("Save")
    wait(1s)
    expect tab.count(css("dialog")) == 0
  }

  expect saved_show(second) == saved_show(alone) and saved_show(alone) is not none
}

test "a clip's form says when its product has been deleted, and can be saved with another" {
  chosen = each(rewrites.filter(it => it.form is :clip(_)))
  (first, second) = (open_form(chosen.form), open_tab("/"))
  first.type("Product", "Headphones")
  perform(second, deleting(:product("Headphones")))
  wait(1s)
  expect first.texts(css("[aria-label='Product'] option:checked")) == ["A deleted product"]
  first.click("Save")
  expect first.count(css("dialog .alert")) == 1
  first.type("Product", "Espresso Maker")
  first.click("Save")
  expect first.count(css("dialog")) == 0
}

// Types `mine` in a coupon's form, saves `theirs` in another tab's, and then saves the first.
fn save_both(clip: Str, mine: [Input], theirs: [Input]) -> List<BrowserTab> {
  tabs: List<BrowserTab> = [mine, theirs].map(entries => {
    tab = open_form(:clip(clip))
    perform(tab, entries)
    tab
  })

  for tab in reverse tabs {
    tab.click("Save")
    wait(1s)
  }

  tabs
}

test "an amount that's typed here isn't made a percentage by another tab" {
  (mine, caption) = each(
    (Input.enter("Amount off", "8"), "Welcome · $8 off"),
    (Input.enter("Name", "Hello"), "Hello · 20% off"),
  )
  theirs: List<Input> = [:enter("Discount", "A percentage"), :enter("Percent off", "20")]
  for tab in save_both("Welcome coupon, 20:02–20:07", [mine], theirs) {
    expect tab.texts(css(".tint-coupon .caption"))[0] == caption
  }
}

test "a percentage that's typed here keeps its cap, and the other fields follow the other tab" {
  theirs: List<Input> = [
    :enter("Discount", "A fixed amount"), :enter("Amount off", "6"), :enter("Valid for", "9"),
  ]
  for tab in save_both("Early bird coupon, 20:12–20:16", [:enter("Percent off", "12")], theirs) {
    expect tab.attribute("Early bird coupon, 20:12–20:16", "data-tip")
      == "Early bird coupon: Platform, 12% off, up to $20, valid for 9 min"
  }
}

// A busy window reads its own copy of the storage, which lags behind. So each of these is in a
// browser of its own, and the test carries the saves between them. `heard` has the place in `saves`
// of the one that each window holds.
data Windows { tabs: List<BrowserTab>, saves: List<Text>, heard: List<Int> }

fn open_windows(count: Int, plan: Show) -> Windows {
  tabs = List.filled_by(count, at => open_show(plan, browser: "window {at}"))
  Windows { tabs, saves: [json.encode(plan)], heard: List.filled(count, 0) }
}

// A window that saves never sees the saves that it has overwritten.
fn Windows.act(edit self, at: Int, steps: fn(BrowserTab)) {
  steps(@tabs[at])
  before = @saves[@heard[at]]
  stored = @tabs[at].stored(:local, "show") else panic("a show is saved")
  if stored == before { return }
  @saves.push(stored)
  @heard[at] = @saves.size - 1
}

fn Windows.hear(edit self, at: Int, save: Int) {
  text = copy @saves[save]
  @heard[at] = save
  @act(at, tab => {
    tab.store(:local, "show", text)
    wait(100ms)
  })
}

fn Windows.catch_up(edit self, at: Int) {
  if @heard[at] < @saves.size - 1 { @hear(at, @saves.size - 1) }
}

// The windows have to come to rest, and not answer each other's saves for ever.
fn Windows.settle(edit self) {
  for _ in 0..2 {
    for at in 0..@tabs.size { @catch_up(at) }
  }

  expect @heard.all(save => save == @saves.size - 1)
}

fn large_show() -> Show {
  products = List.filled_by(20, id => Product {
    id,
    name: "P{id}",
    emoji: "📦",
    list_price: Money.units((200 + id) * 100),
    cost: 150,
    limit: 10,
  })

  segments = products.map(it => Clip {
    id: 100 + it.id,
    span: Span { start: 0, end: 360 },
    content: :segment(Segment { product: it.id }),
  })

  coupons = List.filled_by(24, id => {
    kind = Kind.all[id % 4]
    coupon = Coupon {
      name: "C{id}",
      kind,
      discount: :amount(Money.units((3 + id) * 100)),
      valid_for: 5,
      is_paid_back: kind is :platform,
    }

    Clip { id, span: Span { start: 2 * id, end: 300 + 2 * id }, content: :coupon(coupon) }
  })

  Show { title: "Large", starts_at: 20 * 60, length: 360, products, clips: segments + coupons }
}

test "a move is kept though a busy window goes on saving its own" {
  set_time_limit(5m)
  var windows = open_windows(2, large_show())
  for _ in 0..6 { windows.act(0, tab => nudge(tab, "C0", "right")) }
  windows.catch_up(1)
  windows.act(1, tab => nudge(tab, "C1", "right"))
  for _ in 0..4 { windows.act(0, tab => nudge(tab, "C0", "right")) }
  windows.settle()
  for tab in windows.tabs {
    for is_reloaded in [false, true] {
      if is_reloaded { tab.reload() }
      expect tab.texts(css("h1")) == ["Large"] and not reports_lost_edit(tab)
      expect tab.is_visible("C0 coupon, 20:10–01:10") and tab.is_visible("C1 coupon, 20:03–01:03")
    }
  }
}

test "of two moves of one coupon at once, the window whose move is gone says so until that's closed" {
  set_time_limit(120s)
  var windows = open_windows(2, friday_night)
  windows.act(0, tab => nudge(tab, "Welcome", "left"))
  windows.act(1, tab => nudge(tab, "Welcome", "right"))
  windows.settle()
  for tab in windows.tabs { expect tab.is_visible("Welcome coupon, 20:03–20:08") }

  windows.act(0, tab => nudge(tab, "Early bird", "right"))
  windows.settle()
  wait(10m)
  [loser, winner] = windows.tabs else panic("there are two")
  expect reports_lost_edit(loser) and not reports_lost_edit(winner)
  loser.reload()
  expect reports_lost_edit(loser)
  loser.click("Dismiss")
  wait(1s)
  expect not reports_lost_edit(loser)
  loser.reload()
  expect not reports_lost_edit(loser)
}

test "two losses get one message, which can be closed while a form is open" {
  var windows = open_windows(2, friday_night)
  for coupon in ["Welcome", "Early bird"] {
    for at in [0, 1] { windows.act(at, tab => nudge(tab, coupon, "right")) }
    if coupon == "Early bird" { windows.tabs[0].click("Add a gift") }
    windows.settle()
  }

  tab = windows.tabs[0]
  expect tab.count(css("[data-kind]", showing: lost_edit_message)) == 1
  tab.click("OK")
  wait(1s)
  expect not reports_lost_edit(tab) and tab.count(css("dialog")) == 1
}

// A show that has the edit has `mark` in its JSON, or lacks it if the edit is a deletion.
data Edit { inputs: List<Input>, mark: Text, is_deletion: Bool }

fn Edit.new(inputs: [Input], mark: Str, is_deletion: Bool = false) -> Edit {
  Edit { inputs, mark, is_deletion }
}

fn Edit.is_in(self, saved: Str) -> Bool { saved.contains(@mark) != @is_deletion }

fn add_socks() -> Edit {
  Edit(saving(:new_clip(:gift), [:enter("Gift", "Socks"), :enter("Cost to you", "2")]), "Socks")
}

// No two of these change the same field.
fn unrelated_edits() -> List<Edit> {
  [
    Edit(saving(:settings, [:enter("Title", "Saturday")]), "Saturday"),
    Edit(saving(:settings, [:enter("Length", "100")]), `"length":100`),
    Edit(saving(:product("Headphones"), [:enter("Cost to you", "77.77")]), "77.77"),
    Edit(saving(:product("Headphones"), [:enter("Limit per order", "3")]), `"limit":3`),
    Edit(saving(:clip("Welcome"), [:enter("From", "20:01")]), `"start":1,`),
    Edit(saving(:clip("Welcome"), [:enter("Name", "Welcome back")]), "Welcome back"),
    Edit(saving(:clip("Welcome"), [:enter("Amount off", "8.88")]), "8.88"),
    Edit(saving(:clip("Sneakers flash"), [:enter("Flash price", "66.66")]), "66.66"),
    add_socks(),
    Edit(deleting(:clip("Face mask gift")), "Face mask", is_deletion: true),
    Edit([:click("Coupon rules"), :click("Brand + Shop")], `["brand","shop"]`),
    Edit(
      [:click("Coupon rules"), :click("Brand + Fan club")],
      `["brand","fan"]`,
      is_deletion: true,
    ),
  ]
}

test "edits to different things are all kept, however late each window hears of the others" {
  set_time_limit(120s)
  seed = each(0..8)
  var rng = random.new(u64(seed)), edits = unrelated_edits()
  rng.shuffle(edit edits)
  edits.truncate(8)
  var windows = open_windows(2 + seed % 2, friday_night)
  for made in edits {
    expect not made.is_in(json.encode(friday_night))
    windows.act(rng.below(windows.tabs.size), tab => perform(tab, made.inputs))
    at = rng.below(windows.tabs.size)
    unheard = windows.saves.size - 1 - windows.heard[at]
    if unheard > 0 { windows.hear(at, windows.heard[at] + 1 + rng.below(unheard)) }
  }

  windows.settle()
  for made in edits { expect made.is_in(windows.saves[windows.saves.size - 1]) }
  for tab in windows.tabs { expect not reports_lost_edit(tab) }
}

// One show can't have both edits of a pair.
fn rival_edits() -> List<(Edit, Edit)> {
  removal = Edit(deleting(:product("Headphones")), "Headphones", is_deletion: true)
  [
    (
      Edit(saving(:settings, [:enter("Title", "Saturday")]), "Saturday"),
      Edit(saving(:settings, [:enter("Title", "Sunday")]), "Sunday"),
    ),
    (
      Edit(saving(:clip("Early bird"), [:enter("Percent off", "12")]), "[12,20.00]"),
      Edit(saving(:clip("Early bird"), [:enter("Most off", "7")]), "[15,7.00]"),
    ),
    (removal, Edit(saving(:clip("Travel case"), [:enter("Gift", "Pouch")]), "Pouch")),
    (removal, add_socks()),
    (
      Edit([:click("Show"), :click("Start an empty show"), :click("Replace")], "Untitled show"),
      Edit(saving(:product("Sneakers"), [:enter("Cost to you", "44.44")]), "44.44"),
    ),
  ]
}

test "of two edits that can't both stand, one is kept and the other's window says that it's lost" {
  set_time_limit(120s)
  (one, other) = rival_edits()[each(0..rival_edits().size)]
  edits = if each(true, false) { [one, other] } else { [other, one] }
  var windows = open_windows(2, friday_night)
  for at, made in edits { windows.act(at, tab => perform(tab, made.inputs)) }
  windows.settle()
  saved = windows.saves[windows.saves.size - 1]
  expect edits.count(made => made.is_in(saved)) == 1
  for at, made in edits {
    expect reports_lost_edit(windows.tabs[at]) == not made.is_in(saved)
  }
}

// A tab that was frozen has missed the news, but can read what's saved.
test "an edit keeps what another tab saved while this one wasn't listening" {
  set_time_limit(120s)
  edits = unrelated_edits()
  at = each(0..edits.size)
  (theirs, mine) = (edits[at], edits[(at + 1) % edits.size])
  [other, tab] = open_windows(2, friday_night).tabs else panic("there are two")
  nudge(tab, "Thank you", "right")
  other.store(:local, "show", tab.stored(:local, "show"))
  perform(other, theirs.inputs)
  tab.store(:local, "show", other.stored(:local, "show"), is_heard: false)
  perform(tab, mine.inputs)
  saved = tab.stored(:local, "show") else ""
  expect theirs.is_in(saved) and mine.is_in(saved) and not reports_lost_edit(tab)

  // Undo takes back the new edit, and goes no further.
  tab.click("Undo")
  expect saved_show(tab) == saved_show(other) and tab.is_disabled("Undo")
}

test "Undo keeps what another tab saved while this one wasn't listening" {
  [other, tab] = open_windows(2, friday_night).tabs else panic("there are two")
  nudge(tab, "Thank you", "right")
  other.store(:local, "show", tab.stored(:local, "show"))
  nudge(other, "Welcome", "right")
  tab.store(:local, "show", other.stored(:local, "show"), is_heard: false)
  tab.click("Undo")
  tab.reload()
  expect tab.is_visible("Thank you coupon, 21:08–21:13") and not reports_lost_edit(tab)
  expect tab.is_visible("Welcome coupon, 20:03–20:08")
}
