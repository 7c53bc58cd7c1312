import test_tabs { BrowserTab, css, open_tab }
import ../helpers { mug, mug_show, open_show, save_form }
import ../rules/random_shows { bulk_show, random_show }
import ../rules/show { Flash, Gift }

with test_tabs

fn open_products() -> BrowserTab {
  tab = open_tab("/")
  tab.click("Products")
  tab
}

test "each product is listed with its lowest price, and the way to get it" {
  tab = open_products()
  expect tab.texts(css("tbody .amount")) == [
    "$49.00", "$24.00", "$28.90", "$1.40 at 20:12",
    "$129.00", "$78.00", "$71.40", "−$12.60 at 20:36",
    "$199.00", "$128.00", "$143.10", "−$2.90 at 21:08",
    "$89.00", "$46.00", "$62.10", "$16.10 at 21:16",
  ]
  expect tab.texts(css("tbody .route li:last-child")) == [
    "Buy at 20:12 for $28.90",
    "Buy at 20:32 for $71.40",
    "Buy at 21:08 for $143.10",
    "Buy at 21:16 for $62.10",
  ]
  tab.click("Show on phone: Sneakers at its lowest")
  expect tab.texts(css(".total b")) == ["$62.10"]
}

test "the worst order is the one with a dear gift, though another has a lower price" {
  tab = open_show(mug_show([
    (2, 5, :flash(Flash { product: mug.id, price: 15 })),
    (10, 12, :gift(Gift { product: mug.id, name: "Tea", cost: 9 })),
  ]))
  tab.click("Products")
  expect tab.texts(css("tbody .amount"))[2..] == ["$15.00", "−$1.00 at 20:10"]
  expect tab.texts(css(".negative")) == ["−$1.00 at 20:10"]
  expect tab.texts(css("tbody .route li:last-child")) == ["Buy at 20:02 for $15.00"]
  tab.press_in("Tea gift, 20:10–20:12", "delete")
  expect tab.texts(css("tbody .amount"))[2..] == ["$15.00", "$3.00 at 20:02"]
  expect tab.count(css(".negative")) == 0
  tab.press_in("Mug segment, 20:00–20:20", "delete")
  expect tab.texts(css("tbody .amount"))[2..] == ["–", "–"]
}

test "the way to get each lowest price is in sight in a window 1,024 pixels wide" {
  tab = open_products()
  tab.resize(1024, 800)
  route = tab.bounding_box(css("tbody tr:first-child .how"))
  frame = tab.bounding_box(css(".products"))
  expect route.x + route.width <= frame.x + frame.width
}

test "a product's card leaves room for the label before each figure" {
  tab = open_products()
  tab.resize(1024, 800)
  name = tab.bounding_box(css("tbody tr:first-child .link"))
  figures = tab.bounding_boxes(css("tbody tr:first-child :is(.amount, .limit)"))
  expect figures.size == 5 and figures.all(it => it.y > name.y and it.x > name.x + 80.0)
}

test "nothing in the Products tab is cut off, whatever the window, the names and the prices" {
  set_time_limit(120s)
  seed = each(0..9)
  var drawn = if seed < 6 { random_show(u64(seed)) } else { bulk_show(u64(seed)) }
  drawn.products[0].name =
    ["Lamp", "Warm merino wool winter jumper in medium", "W".repeat(40)][seed % 3]
  if seed >= 3 {
    (drawn.products[0].list_price, drawn.products[0].cost) = (999_999, 1_000_000)
  }

  // Without its flashes, the first product has a long lowest price as well as a long margin.
  if seed >= 6 {
    (drawn.products[0].list_price, drawn.products[0].limit) = (500_000, 10)
    drawn.clips.retain(clip => clip.content is not :flash(_))
  }

  tab = open_show(drawn)
  tab.click("Products")
  for width in 360..1800 by 61 {
    tab.resize(width, 800)
    expect (width, tab.overflows_horizontally(css(".products"))) == (width, false)
  }
}

test "the worst orders sort by their amounts" {
  tab = open_products()
  tab.click("Worst after cost and gifts")
  expect tab.texts(css("tbody .link"))
    == ["🎧 Headphones", "☕ Espresso Maker", "🧴 Dew Serum", "👟 Sneakers"]
}

test "a new product is on sale once it has a segment" {
  tab = open_products()
  tab.click("Add a product")
  tab.type("Name", "Teapot")
  tab.type("List price", "40")
  tab.click("Save")
  expect tab.is_visible("“Cost to you” needs an amount such as 19.99, from 0 to a million.")
  tab.type("Cost to you", "12")
  tab.click("🍵")
  tab.click("Save")
  expect tab.is_visible("It isn't on sale until it has a segment.")
  save_form(tab, :new_clip(:segment), [:enter("Product", "Teapot")])
  expect tab.is_visible("🍵 Teapot") and tab.texts(css(".total b")) == ["$29.75"]
}

test "one cent of cost makes the difference between breaking even and a loss" {
  tab = open_products()
  for (cost, tally) in [("62.10", "3 prices below cost"), ("62.11", "4 prices below cost")] {
    save_form(tab, :product("Sneakers"), [:enter("Cost to you", cost)])
    expect tab.texts(css(".tally span"))[0] == tally
  }
}

test "a cost with a point between its thousands is refused, and not read as a small one" {
  tab = open_products()
  save_form(tab, :product("Espresso Maker"), [:enter("Cost to you", "1.250")])
  expect tab.texts(css("dialog .alert"))
    == ["“Cost to you” needs an amount such as 19.99, from 0 to a million."]
}

test "deleting the product that's on the phone can be undone" {
  tab = open_products()
  tab.click("Shop for Headphones")
  tab.click("Edit Headphones")
  tab.click("Delete")
  expect tab.count(css(".clip")) == 15 and tab.texts(css(".receipt .item")) == ["Dew Serum $49.00"]
  tab.click("Undo")
  expect tab.count(css(".clip")) == 20 and tab.texts(css(".total b")) == ["$71.40"]
}
