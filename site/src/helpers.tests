// What the page tests share: a small show to add to, and the ways to open, edit and read one.
import json
import test_tabs { BrowserTab, css, open_blank_tab, open_tab }
import ./rules/coupon { Coupon, Discount, Kind, Lifetime }
import ./rules/money { Price }
import ./rules/show { Boast, Clip, Content, Product, Quantity, Segment, Show }
import ./rules/span { Minute, Span }
import ./timeline/layout { Track }

pub const mug = Product { id: 1, name: "Mug", emoji: "☕", list_price: 20, cost: 12 }
pub const mug_claim: Content = :boast(Boast { product: mug.id })

// The Mug's segment takes the first 20 minutes. Each of `more` is a start, an end and a content.
pub fn mug_show(more: [(Minute, Minute, Content)], limit: Quantity = 1) -> Show {
  var clips: List<Clip> = [
    Clip {
      id: 0,
      span: Span { start: 0, end: 20 },
      content: :segment(Segment { product: mug.id }),
    },
  ]
  for (start, end, content) in more {
    clips.push(Clip { id: clips.size, span: Span { start, end }, content })
  }

  Show {
    title: "Mug show",
    starts_at: 20 * 60,
    length: 20,
    products: [Product { ..mug, limit }],
    clips,
  }
}

// It's valid until after the Mug's show ends, unless it's told otherwise.
pub fn coupon_drop(
  name: Str,
  discount: Discount,
  kind: Kind = :shop,
  min_spend: Price = 0,
  valid_for: Lifetime = 30,
  is_paid_back: Bool = false,
) -> Content {
  :coupon(Coupon { name, kind, discount, min_spend, valid_for, is_paid_back })
}

// Opens the page in a browser whose storage has this text for the show.
pub fn open_saved(text: Str, browser: Str = "tab") -> BrowserTab {
  tab = open_blank_tab(browser: browser)
  tab.store(:local, "show", text)
  tab.visit("/")
  tab
}

pub fn open_show(plan: Show, browser: Str = "tab") -> BrowserTab {
  open_saved(json.encode(plan), browser: browser)
}

// Opens a show that an older page wrote, from the browser's storage or else from a file.
pub fn open_old_show(text: Str, is_saved: Bool) -> BrowserTab {
  if is_saved { return open_saved(text) }
  tab = open_tab("/")
  open_file(tab, text)
  tab.click("Replace")
  tab
}

// The show that's in the browser's storage, without the record of which tabs edited it.
pub fn saved_show(tab: BrowserTab) -> Show? {
  json.try_decode<Show>(try tab.stored(:local, "show"))
}

// One thing that a person does. A box, a switch or a picture is clicked, and a select is entered.
pub type Input = click(target: Text) | enter(field: Text, text: Text)

pub fn perform(tab: BrowserTab, inputs: [Input]) {
  for input in inputs {
    match input {
      :click(target) => tab.click(target)
      :enter(field, text) => tab.type(field, text)
    }
  }
}

// The clip whose label starts with these words.
pub fn clip_named(words: Str) -> Text { css(".clip[aria-label^='{words}']") }

pub type FormName = clip(Text) | new_clip(Track) | product(Text) | new_product | settings

// A product's form leaves the Products tab open.
pub fn opening(form: FormName) -> List<Input> {
  match form {
    :clip(words) => [:click(clip_named(words))]
    :new_clip(track) => [:click("Add a {track.noun}")]
    :product(name) => [:click("Products"), :click("Edit {name}")]
    :new_product => [:click("Products"), :click("Add a product")]
    :settings => [:click("Show"), :click("Settings…")]
  }
}

pub fn saving(form: FormName, entries: [Input]) -> List<Input> {
  opening(form) + entries + [:click("Save")]
}

pub fn deleting(form: FormName) -> List<Input> { opening(form) + [:click("Delete")] }

pub fn save_form(tab: BrowserTab, form: FormName, entries: [Input]) {
  perform(tab, saving(form, entries))
}

pub fn choose_from_menu(tab: BrowserTab, item: Str) {
  tab.click("Show")
  tab.click(item)
}

pub fn open_file(tab: BrowserTab, bytes: [u8], name: Str = "show.json") {
  tab.add_file(name, "application/json", bytes)
  tab.type(css("input[type=file]"), name)
}

// Downloads this tab's show, and opens the file in a browser that has never seen it.
pub fn open_in_other_browser(tab: BrowserTab) -> BrowserTab {
  choose_from_menu(tab, "Download")
  other = open_tab("/", browser: "other")
  open_file(other, tab.downloads()[0].body)
  other.click("Replace")
  other
}

// The times and the sentence of each finding on one topic, such as "loss".
pub fn findings(tab: BrowserTab, topic: Str) -> List<Text> {
  tab.click("Findings")
  tab.texts(css(".topic-{topic} .finding :is(time, p)"))
}

pub fn copy_findings(tab: BrowserTab) -> List<Text> {
  choose_from_menu(tab, "Copy the findings")
  (tab.copied() else "").lines().map(line => copy line)
}

pub fn nudge(tab: BrowserTab, coupon: Str, key: Str) {
  tab.press_in(clip_named("{coupon} coupon"), key)
}

pub const lost_edit_message = "Another tab saved at the same time, and a change made here was lost."

pub fn reports_lost_edit(tab: BrowserTab) -> Bool { tab.has_text(css("body"), lost_edit_message) }
