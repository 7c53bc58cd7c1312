// Has the same form open in two tabs, and changes a different field in each.
import test_tabs { BrowserTab, css, open_tab, wait }
import ../helpers { Form, Input, deleting, opening, perform, saved_show }

with test_tabs

// A form, and a new value for each of its fields.
data Rewrite { form: Form, entries: List<Input> }

fn of_clip(words: Str, more: [Input]) -> Rewrite {
  shared: List<Input> = [
    :enter("Product", "Espresso Maker"), :enter("From", "20:01"), :enter("Until", "21:29"),
  ]
  Rewrite { form: :clip(words), entries: shared + more }
}

const rewrites: List<Rewrite> = [
  Rewrite {
    form: :settings,
    entries: [
      :enter("Title", "Saturday"), :enter("Starts at", "09:15"), :enter("Length", "100"),
      :enter("Currency", "€ Euro"),
    ],
  },
  Rewrite {
    form: :product("Headphones"),
    entries: [
      :enter("Name", "Earbuds"), :enter("List price", "140"), :enter("Cost to you", "90"),
      :enter("Limit per order", "4"), :click("🎮"),
    ],
  },
  of_clip("Headphones segment", [:click("Stays on sale until the show ends")]),
  of_clip("Headphones flash price", [:enter("Flash price", "95")]),
  of_clip("Face mask gift", [:enter("Gift", "Comb"), :enter("Cost to you", "1")]),
  of_clip("Headphones claim", []),
  of_clip("Early bird coupon", [
    :enter("Name", "Lark"),
    :enter("Discount", "A fixed amount"),
    :enter("Valid for", "9"),
    :enter("Percent off", "12"),
    :enter("Kind", "Brand"),
    :enter("Most off", "7"),
    :enter("Minimum spend", "50"),
    :click("Works on flash prices"),
    :click("Paid back to me"),
  ]),
]

fn open_form(form: Form, browser: Str = "tab") -> BrowserTab {
  tab = open_tab("/", browser: browser)
  perform(tab, opening(form))
  tab
}

test "two tabs that each change a field save the show that one would by changing both" {
  set_time_limit(120s)
  chosen = rewrites[each(0..rewrites.size)]
  at = each(0..chosen.entries.size)
  (early, late) = (chosen.entries[at], chosen.entries[(at + 1) % chosen.entries.size])

  // A field that's added to a form has to be added here too.
  alone = open_form(chosen.form, browser: "alone")
  expect alone.count(css("dialog :is(input, select, .pictures)")) == chosen.entries.size
  perform(alone, [early, late, :click("Save")])

  (first, second) = (open_form(chosen.form), open_form(chosen.form))
  perform(first, [early])
  perform(second, [late])
  for tab in [first, second] {
    tab.click("Save")
    wait(1s)
    expect tab.count(css("dialog")) == 0
  }

  expect saved_show(second) == saved_show(alone) and saved_show(alone) is not none
}

test "a clip's form says when its product has been deleted, and can be saved with another" {
  chosen = each(rewrites.filter(it => it.form is :clip(_)))
  (first, second) = (open_form(chosen.form), open_tab("/"))
  first.type("Product", "Headphones")
  perform(second, deleting(:product("Headphones")))
  wait(1s)
  expect first.texts(css("[aria-label='Product'] option:checked")) == ["A deleted product"]
  first.click("Save")
  expect first.count(css("dialog .alert")) == 1
  first.type("Product", "Espresso Maker")
  first.click("Save")
  expect first.count(css("dialog")) == 0
}

// Types `mine` in a coupon's form, saves `theirs` in another tab's, and then saves the first.
fn save_both(clip: Str, mine: [Input], theirs: [Input]) -> List<BrowserTab> {
  tabs: List<BrowserTab> = [mine, theirs].map(entries => {
    tab = open_form(:clip(clip))
    perform(tab, entries)
    tab
  })

  for tab in reverse tabs {
    tab.click("Save")
    wait(1s)
  }

  tabs
}

test "an amount that's typed here isn't made a percentage by another tab" {
  (mine, caption) = each(
    (Input.enter("Amount off", "8"), "Welcome · $8 off"),
    (Input.enter("Name", "Hello"), "Hello · 20% off"),
  )
  theirs: List<Input> = [:enter("Discount", "A percentage"), :enter("Percent off", "20")]
  for tab in save_both("Welcome coupon, 20:02–20:07", [mine], theirs) {
    expect tab.texts(css(".tint-coupon .caption"))[0] == caption
  }
}

test "a percentage that's typed here keeps its cap, and the other fields follow the other tab" {
  theirs: List<Input> = [
    :enter("Discount", "A fixed amount"), :enter("Amount off", "6"), :enter("Valid for", "9"),
  ]
  for tab in save_both("Early bird coupon, 20:12–20:16", [:enter("Percent off", "12")], theirs) {
    expect tab.attribute("Early bird coupon, 20:12–20:16", "data-tip")
      == "Early bird coupon: Platform, 12% off, up to $20, valid for 9 min"
  }
}
