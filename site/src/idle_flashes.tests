// Flash prices that do nothing, on the timeline and in the findings.
import random
import test_tabs { BrowserTab, css, open_tab, wait }
import ./helpers {
  copy_findings, deleting, mug, mug_show, open_in_other_browser, open_show, save_form, saved_show,
}
import ./rules/model
import ./rules/money { Money }
import ./rules/random_shows { random_show }
import ./rules/show { Flash, Show }
import ./wording { short_money }

with test_tabs

const heading = "Flash prices that do nothing"

const over_90 =
  "The flash price of $99.00 isn't under the list price of $90.00, so it does nothing."

const marked_clip = "Headphones flash price, 20:32–20:42, no effect"

fn open_lowered() -> BrowserTab {
  tab = open_tab("/")
  save_form(tab, :product("Headphones"), [:enter("List price", "90")])
  tab.click("Findings")
  tab
}

fn captions(tab: BrowserTab) -> List<Text> { tab.texts(css(".tint-flash .caption")) }

// This has the whole of each card, so it would show any steps or button.
fn listed(tab: BrowserTab) -> List<Text> { tab.texts(css(".topic-idle_flash .finding")) }

fn expect_marked(tab: BrowserTab) {
  expect captions(tab) == ["🧴 $39", "🎧 $99 · no effect", "☕ $169", "👟 $69"]
  expect tab.is_visible(marked_clip)
  expect listed(tab) == ["🎧 Headphones 20:32–20:42 {over_90}"]
}

fn expect_unmarked(tab: BrowserTab, price: Str) {
  expect captions(tab) == ["🧴 $39", "🎧 {price}", "☕ $169", "👟 $69"]
  expect not tab.is_visible(heading) and not copy_findings(tab).has(heading)
}

test "lowering a list price under a flash price marks it and lists it, until Undo" {
  tab = open_lowered()
  expect_marked(tab)
  expect tab.texts(css(".topic h2"))
    == ["Prices below cost", "False claims", heading, "Claims that hold"]
  copied = copy_findings(tab)
  at = copied.find(heading) else panic("the copy has no such heading")
  expect copied[at - 1..at + 4]
    == ["", heading, "- Headphones, 20:32–20:42. {over_90}", "", "Claims that hold"]

  expect tab.texts(css(".tally span")) == ["5 prices below cost", "2 false claims"]
  tab.type("Playhead", "33")
  expect tab.texts(css(".total b")) == ["$63.75"]
  tab.click("Undo")
  expect_unmarked(tab, "$99")
}

test "a flash price that equals the list price is marked, and one a cent under it isn't" {
  tab = open_tab("/")
  save_form(tab, :product("Headphones"), [:enter("List price", "99")])
  tab.click("Findings")
  expect captions(tab)[1] == "🎧 $99 · no effect"
  expect tab.texts(css(".topic-idle_flash .finding p"))
    == ["The flash price of $99.00 isn't under the list price of $99.00, so it does nothing."]
  save_form(tab, :product("Headphones"), [:enter("List price", "99.01")])
  tab.click("Findings")
  expect_unmarked(tab, "$99")
}

test "a lower flash doesn't mark those that it covers, and two that start together are both listed" {
  tab = open_show(mug_show([
    (2, 10, :flash(Flash { product: mug.id, price: 15 })),
    (5, 8, :flash(Flash { product: mug.id, price: 18 })),
    (5, 15, :flash(Flash { product: mug.id, price: 19 })),
  ]))
  expect captions(tab) == ["☕ $15", "☕ $18", "☕ $19"] and listed(tab) == []
  save_form(tab, :product("Mug"), [:enter("List price", "18")])
  tab.click("Findings")
  expect captions(tab) == ["☕ $15", "☕ $18 · no effect", "☕ $19 · no effect"]
  expect listed(tab) == [
    "☕ Mug 20:05–20:08 The flash price of $18.00 isn't under the list price of $18.00, so it does nothing.",
    "☕ Mug 20:05–20:15 The flash price of $19.00 isn't under the list price of $18.00, so it does nothing.",
  ]
  for (minute, paid) in [("6", "$15.00"), ("12", "$18.00")] {
    tab.type("Playhead", minute)
    expect tab.texts(css(".total b")) == [paid]
  }
}

test "a marked clip can be moved and resized, and its form takes only a price that works" {
  tab = open_lowered()
  tab.press_in(marked_clip, "right")
  expect listed(tab) == ["🎧 Headphones 20:33–20:43 {over_90}"]
  tab.press("shift+right")
  tab.click("Headphones flash price, 20:33–20:44, no effect")
  tab.click("Save")
  expect tab.is_visible("“Flash price” has to be under the list price of $90.00.")
  tab.type("Flash price", "85")
  tab.click("Save")
  expect_unmarked(tab, "$85")
}

test "the mark and its finding reach another tab, a reload and a downloaded show" {
  second = open_tab("/")
  first = open_lowered()
  wait(1s)
  expect_marked(second)
  first.reload()
  expect_marked(first)
  expect_marked(open_in_other_browser(first))
}

// A random show in which each list price has been moved to within a cent of a flash price.
fn repriced_show(seed: u64) -> Show {
  var plan = random_show(seed), rng = random.stream(seed, 2)
  for clip in plan.clips {
    :flash(flash) = clip.content else continue
    for edit product in plan.products {
      if product.id != flash.product { continue }
      product.list_price = Money.units(flash.price.units + rng.below(3) - 1)
    }
  }

  plan
}

test "just the flashes that lower no price say so, and deleting them changes no viewer's price" {
  set_time_limit(120s)
  plan = repriced_show(u64(each(0..24)))
  idle = model.idle_flashes(plan)
  tab = open_show(plan)
  expect listed(tab).size == idle.size and tab.count(css(".clip.no-effect")) == idle.size
  expect (tab.is_visible(heading), copy_findings(tab).has(heading))
    == (idle.size > 0, idle.size > 0)

  for at, clip in plan.clips.filter(it => it.content is :flash(_)) {
    :flash(flash) = clip.content else panic("it's a flash")
    product = plan.products.first_where(it => it.id == flash.product) else panic("it's in the show")
    (bar, is_idle) = (".tint-flash .clip:nth-child({at + 1})", idle.any(it => it.clip == clip))
    mark = if is_idle { " · no effect" } else { "" }
    expect tab.texts(css("{bar} .caption"))
      == ["{product.emoji} {short_money(plan, flash.price.units)}{mark}"]
    expect (tab.count(css("{bar}.no-effect")) == 1) == is_idle
    for name in ["aria-label", "data-tip"] {
      expect (tab.attribute(css(bar), name) else "").ends_with(", no effect") == is_idle
    }
  }

  for _ in idle {
    tab.press_in(css(".no-effect:not(.no-effect ~ *)"), "delete")
  }

  after = saved_show(tab) else panic("a show is saved")
  expect after.clips.size == plan.clips.size - idle.size and listed(tab) == []
  for product in plan.products {
    for joined in [0, plan.length / 2] {
      for now in joined..plan.length {
        expect model.price(after, product, joined, now) == model.price(plan, product, joined, now)
      }
    }
  }
}
