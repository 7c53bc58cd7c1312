// Has the same form open in two tabs, and changes a different field in each.
import test_tabs { BrowserTab, css, open_tab, wait }
import ../helpers { saved_show }

with test_tabs

// A switch or a picture has no text, and is clicked.
data Entry { label: Text, text: Text }

// The clicks that open a form, and a new value for each of its fields.
data Form { clicks: List<Text>, entries: List<Entry> }

fn form(clicks: [Str], entries: [(Str, Str)]) -> Form {
  Form {
    clicks: clicks.map(click => copy click),
    entries: entries.map(((label, text)) => Entry { label, text }),
  }
}

fn clip_form(clip: Str, entries: [(Str, Str)]) -> Form {
  form([clip], [("Product", "Espresso Maker"), ("From", "20:01"), ("Until", "21:29")] + entries)
}

const forms: List<Form> = [
  form(
    ["Show", "Settings…"],
    [("Title", "Saturday"), ("Starts at", "09:15"), ("Length", "100"), ("Currency", "€ Euro")],
  ),
  form(
    ["Products", "Edit Headphones"],
    [
      ("Name", "Earbuds"), ("List price", "140"), ("Cost to you", "90"), ("Limit per order", "4"),
      ("🎮", ""),
    ],
  ),
  clip_form("Headphones segment, 20:20–20:45", [("Stays on sale until the show ends", "")]),
  clip_form("Headphones flash price, 20:32–20:42", [("Flash price", "95")]),
  clip_form("Face mask gift, 20:06–20:18", [("Gift", "Comb"), ("Cost to you", "1")]),
  clip_form("Headphones claim, 20:32–20:40", []),
  clip_form("Early bird coupon, 20:12–20:16", [
    ("Name", "Lark"),
    ("Discount", "A fixed amount"),
    ("Valid for", "9"),
    ("Percent off", "12"),
    ("Kind", "Brand"),
    ("Most off", "7"),
    ("Minimum spend", "50"),
    ("Works on flash prices", ""),
    ("Paid back to me", ""),
  ]),
]

fn open_form(browser: Str, chosen: Form) -> BrowserTab {
  tab = open_tab("/", browser: browser)
  for target in chosen.clicks { tab.click(target) }
  tab
}

fn enter(tab: BrowserTab, entry: Entry) {
  if entry.text.is_empty() { tab.click(entry.label) } else { tab.type(entry.label, entry.text) }
}

test "two tabs that each change a field save the show that one would by changing both" {
  set_time_limit(120s)
  chosen = forms[each(0..forms.size)]
  at = each(0..chosen.entries.size)
  (early, late) = (chosen.entries[at], chosen.entries[(at + 1) % chosen.entries.size])

  // A field that's added to a form has to be added here too.
  alone = open_form("alone", chosen)
  expect alone.count(css("dialog :is(input, select, .pictures)")) == chosen.entries.size
  for entry in [early, late] { enter(alone, entry) }
  alone.click("Save")

  (first, second) = (open_form("shared", chosen), open_form("shared", chosen))
  enter(first, early)
  enter(second, late)
  for tab in [first, second] {
    tab.click("Save")
    wait(1s)
    expect tab.count(css("dialog")) == 0
  }

  expect saved_show(second) == saved_show(alone) and saved_show(alone) is not none
}

test "a clip's form says when its product has been deleted, and can be saved with another" {
  chosen = each(forms.filter(it => it.entries[0].label == "Product"))
  (first, second) = (open_form("shared", chosen), open_tab("/", browser: "shared"))
  first.type("Product", "Headphones")
  for target in ["Products", "Edit Headphones", "Delete"] { second.click(target) }
  wait(1s)
  expect first.texts(css("[aria-label='Product'] option:checked")) == ["A deleted product"]
  first.click("Save")
  expect first.count(css("dialog .alert")) == 1
  first.type("Product", "Espresso Maker")
  first.click("Save")
  expect first.count(css("dialog")) == 0
}

// Types `mine` in a coupon's form, saves `theirs` in another tab's, and then saves the first.
fn save_both(clip: Str, mine: [(Str, Str)], theirs: [(Str, Str)]) -> List<BrowserTab> {
  tabs: List<BrowserTab> = [mine, theirs].map(entries => {
    tab = open_form("shared", form([clip], []))
    for (label, text) in entries { tab.type(label, text) }
    tab
  })

  for tab in reverse tabs {
    tab.click("Save")
    wait(1s)
  }

  tabs
}

test "an amount that's typed here isn't made a percentage by another tab" {
  (mine, caption) =
    each((("Amount off", "8"), "Welcome · $8 off"), (("Name", "Hello"), "Hello · 20% off"))
  theirs = [("Discount", "A percentage"), ("Percent off", "20")]
  for tab in save_both("Welcome coupon, 20:02–20:07", [mine], theirs) {
    expect tab.texts(css(".tint-coupon .caption"))[0] == caption
  }
}

test "a percentage that's typed here keeps its cap, and the other fields follow the other tab" {
  theirs = [("Discount", "A fixed amount"), ("Amount off", "6"), ("Valid for", "9")]
  for tab in save_both("Early bird coupon, 20:12–20:16", [("Percent off", "12")], theirs) {
    expect tab.attribute("Early bird coupon, 20:12–20:16", "data-tip")
      == "Early bird coupon: Platform, 12% off, up to $20, valid for 9 min"
  }
}
