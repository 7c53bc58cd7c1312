// A small show for page tests to add to, and a way to open any show.
import json
import test_tabs { BrowserTab, css, open_blank_tab }
import ./rules/coupon { Coupon, Discount, Kind }
import ./rules/money { Price }
import ./rules/show { Clip, Content, Product, Quantity, Segment, Show }
import ./rules/span { Minute, Span }

pub const mug = Product { id: 1, name: "Mug", emoji: "☕", list_price: 20, cost: 12 }

// The Mug's segment takes the first 20 minutes. Each of `more` is a start, an end and a content.
pub fn mug_show(more: [(Minute, Minute, Content)], limit: Quantity = 1) -> Show {
  var clips: List<Clip> = [
    Clip {
      id: 0,
      span: Span { start: 0, end: 20 },
      content: :segment(Segment { product: mug.id }),
    },
  ]
  for (start, end, content) in more {
    clips.push(Clip { id: clips.size, span: Span { start, end }, content })
  }

  Show {
    title: "Mug show",
    starts_at: 20 * 60,
    length: 20,
    products: [Product { ..mug, limit }],
    clips,
  }
}

pub fn money_off(kind: Kind, amount: Price) -> Content {
  :coupon(Coupon { name: kind.label, kind, discount: :amount(amount), valid_for: 30 })
}

pub fn shop_coupon(name: Str, discount: Discount, min_spend: Price = 0) -> Content {
  :coupon(Coupon { name, kind: :shop, discount, min_spend, valid_for: 30 })
}

pub fn named_coupon(name: Str, kind: Kind, discount: Discount, is_paid_back: Bool) -> Content {
  :coupon(Coupon { name, kind, discount, valid_for: 30, is_paid_back })
}

pub fn open_show(plan: Show) -> BrowserTab {
  tab = open_blank_tab()
  tab.store(:local, "show", json.encode(plan))
  tab.visit("/")
  tab
}

// The show that's in the browser's storage, without the record of which tabs edited it.
pub fn saved_show(tab: BrowserTab) -> Show? {
  json.try_decode<Show>(try tab.stored(:local, "show"))
}

// This leaves the Products tab open.
pub fn set_limit(tab: BrowserTab, product: Str, limit: Str) {
  tab.click("Products")
  tab.click("Edit {product}")
  tab.type("Limit per order", limit)
  tab.click("Save")
}

// Ticks a coupon's box, or clears it. `clip` is the label of its clip.
pub fn switch_paid_back(tab: BrowserTab, clip: Str) {
  for target in [clip, "Paid back to me", "Save"] { tab.click(target) }
}

pub fn open_file(tab: BrowserTab, bytes: [u8]) {
  tab.add_file("show.json", "application/json", bytes)
  tab.type(css("input[type=file]"), "show.json")
}

pub fn copy_findings(tab: BrowserTab) -> List<Text> {
  tab.click("Show")
  tab.click("Copy the findings")
  (tab.copied() else "").lines().map(line => copy line)
}
