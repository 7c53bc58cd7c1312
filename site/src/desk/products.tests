import test_tabs { BrowserTab, css, open_tab }

with test_tabs

fn open_products() -> BrowserTab {
  tab = open_tab("/")
  tab.click("Products")
  tab
}

test "each product is listed with its lowest price, and the way to get it" {
  tab = open_products()
  expect tab.texts(css("tbody .amount")) == [
    "$49.00", "$24.00", "$28.90", "$1.40",
    "$129.00", "$78.00", "$71.40", "−$6.60",
    "$199.00", "$128.00", "$143.10", "−$2.90",
    "$89.00", "$46.00", "$62.10", "$16.10",
  ]
  expect tab.texts(css("tbody .route li:last-child")) == [
    "Buy at 20:12 for $28.90",
    "Buy at 20:32 for $71.40",
    "Buy at 21:08 for $143.10",
    "Buy at 21:16 for $62.10",
  ]
  tab.click("Show on phone: Sneakers at its lowest")
  expect tab.texts(css(".total b")) == ["$62.10"]
}

test "a new product is on sale once it has a segment" {
  tab = open_products()
  tab.click("Add a product")
  tab.type("Name", "Teapot")
  tab.type("List price", "40")
  tab.click("Save")
  expect tab.is_visible("“Cost to you” needs an amount such as 19.99, from 0 to a million.")
  tab.type("Cost to you", "12")
  tab.click("🍵")
  tab.click("Save")
  expect tab.is_visible("It isn't on sale until it has a segment.")
  tab.click("Add a segment")
  tab.type("Product", "Teapot")
  tab.click("Save")
  expect tab.is_visible("🍵 Teapot") and tab.texts(css(".total b")) == ["$29.75"]
}

test "one cent of cost makes the difference between breaking even and a loss" {
  tab = open_products()
  for (cost, tally) in [("62.10", "3 prices below cost"), ("62.11", "4 prices below cost")] {
    tab.click("Edit Sneakers")
    tab.type("Cost to you", cost)
    tab.click("Save")
    expect tab.texts(css(".tally span"))[0] == tally
  }
}

test "deleting the product that's on the phone can be undone" {
  tab = open_products()
  tab.click("Shop for Headphones")
  tab.click("Edit Headphones")
  tab.click("Delete")
  expect tab.count(css(".clip")) == 15 and tab.texts(css(".receipt .item")) == ["Dew Serum $49.00"]
  tab.click("Undo")
  expect tab.count(css(".clip")) == 20 and tab.texts(css(".total b")) == ["$71.40"]
}
