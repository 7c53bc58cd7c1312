// The box "Paid back to me", in its form, on the timeline and in what's saved.
import test_tabs { BrowserTab, css, open_tab, wait }
import ./helpers { open_in_other_browser, open_old_show, perform, save_form }
import ./rules/coupon { Kind }

with test_tabs

const early_bird = "Early bird coupon, 20:12–20:16"

// The page wrote this before coupons had the box.
const old_show = `{"title":"Mug show","starts_at":1200,"length":20,"currency":"dollar",`
  + `"stacking":{"order":["brand","shop","platform","fan"],"clashes":[]},"products":[`
  + `{"id":1,"name":"Mug","emoji":"☕","list_price":20.00,"cost":12.00,"limit":1}],"clips":[`
  + `{"id":0,"span":{"start":0,"end":20},"content":{"segment":{"product":1,"stays_listed":true}}},`
  + `{"id":1,"span":{"start":0,"end":3},"content":{"coupon":{"name":"Ten","kind":"platform",`
  + `"discount":{"amount":10.00},"min_spend":0.00,"valid_for":30,"works_on_flash":true}}}]}`

fn marked_captions(tab: BrowserTab) -> List<Text> {
  tab.texts(css(".caption")).filter(caption => caption.contains("paid back"))
}

fn is_ticked(tab: BrowserTab, clip: Str) -> Bool {
  tab.click(clip)
  is_checked = tab.is_checked("Paid back to me")
  tab.click("Cancel")
  is_checked
}

test "the box is off in the sample and for a new coupon, and any kind can have it" {
  tab = open_tab("/")
  expect marked_captions(tab) == [] and not is_ticked(tab, early_bird)
  tab.click("Add a coupon drop")
  perform(tab, [
    :enter("Name", "Ten"),
    :enter("Kind", each(Kind.all).label),
    :enter("Amount off", "10"),
  ])
  expect not tab.is_checked("Paid back to me")
  for target in ["Paid back to me", "Save"] { tab.click(target) }
  expect marked_captions(tab) == ["Ten · $10 off · paid back"]
  save_form(tab, :clip("Ten coupon, 20:37–20:40"), [:click("Paid back to me")])
  expect marked_captions(tab) == []
}

test "a tick is shared with a second tab, downloaded, undone and kept after a reload" {
  (tab, second) = (open_tab("/"), open_tab("/"))
  save_form(tab, :clip(early_bird), [:click("Paid back to me")])
  wait(1s)
  expect marked_captions(tab) == ["Early bird · 15% off · paid back"]
  expect is_ticked(second, early_bird)
  expect is_ticked(open_in_other_browser(tab), early_bird)

  tab.click("Undo")
  expect not is_ticked(tab, early_bird)
  tab.click("Redo")
  tab.reload()
  expect is_ticked(tab, early_bird)
}

test "a show from before the box has none ticked, and the findings that it had" {
  tab = open_old_show(old_show, each(true, false))
  expect not is_ticked(tab, "Ten coupon, 20:00–20:03")
  expect tab.texts(css(".finding :is(time, p)"))
    == ["20:00–20:20", "It sells for $10.00 and costs $12.00, so you lose $2.00 an order."]
}

test "the help explains the box" {
  tab = open_tab("/")
  tab.click("Help")
  expect tab.texts(css(".help p")).any(text => text.contains("Tick “Paid back to me” on a coupon"))
}
