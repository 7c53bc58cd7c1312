// A product's limit per order, in its form, in the Products tab and in what's saved.
import test_tabs { BrowserTab, css, open_tab, wait }
import ./helpers { open_file, open_in_other_browser, open_old_show, opening, perform, save_form }

with test_tabs

// The page wrote this before products had limits.
const old_show = `{"title":"Mug show","starts_at":1200,"length":20,"currency":"dollar",`
  + `"stacking":{"order":["brand","shop","platform","fan"],"clashes":[]},`
  + `"products":[{"id":1,"name":"Mug","emoji":"☕","list_price":20.00,"cost":12.00}],"clips":[`
  + `{"id":0,"span":{"start":0,"end":20},"content":{"segment":{"product":1,"stays_listed":true}}},`
  + `{"id":1,"span":{"start":5,"end":10},"content":{"flash":{"product":1,"price":11.00}}},`
  + `{"id":2,"span":{"start":0,"end":3},"content":{"coupon":{"name":"Shop","kind":"shop",`
  + `"discount":{"amount":2.00},"min_spend":0.00,"valid_for":30,"works_on_flash":true}}}]}`

fn limits(tab: BrowserTab) -> List<Text> {
  tab.click("Products")
  tab.texts(css("tbody .limit"))
}

fn with_limit(limit: Str) -> Text {
  old_show.replace(`"cost":12.00`, `"cost":12.00,"limit":` + limit)
}

test "the limit is 1 in the sample and for a new product" {
  tab = open_tab("/")
  perform(tab, opening(:new_product))
  expect tab.value("Limit per order") == "1"
  perform(tab, [:enter("Name", "Teapot"), :enter("List price", "40"), :enter("Cost to you", "12")])
  tab.click("Save")
  expect limits(tab) == ["1", "1", "1", "1", "1"]
}

test "a limit is shared with a second tab, downloaded, undone and kept after a reload" {
  (tab, second) = (open_tab("/"), open_tab("/"))
  save_form(tab, :product("Sneakers"), [:enter("Limit per order", "3")])
  wait(1s)
  expect limits(tab) == ["1", "1", "1", "3"] and limits(second) == ["1", "1", "1", "3"]
  expect limits(open_in_other_browser(tab)) == ["1", "1", "1", "3"]

  tab.click("Undo")
  expect limits(tab) == ["1", "1", "1", "1"]
  tab.click("Redo")
  tab.reload()
  expect limits(tab) == ["1", "1", "1", "3"]
  tab.click("Edit Sneakers")
  expect tab.value("Limit per order") == "3"
}

test "the form refuses any other limit, and says what it takes" {
  tab = open_tab("/")
  save_form(tab, :product("Sneakers"), [
    :enter("Limit per order", each("0", "11", "2.5", "", "-1", "two")),
  ])
  expect tab.texts(css("dialog .alert")) == ["“Limit per order” needs a whole number from 1 to 10."]
  expect tab.stored(:local, "show") is none
  tab.type("Limit per order", "10")
  tab.click("Save")
  expect limits(tab) == ["1", "1", "1", "10"]
}

test "a file with any other limit is refused, and changes nothing" {
  tab = open_tab("/")
  open_file(tab, with_limit(each("0", "11", "2.5", "-1", "null", "true", `"2"`, `""`)))
  expect tab.is_visible("show.json couldn't be opened. It isn't a show from this page.")
  expect tab.is_disabled("Undo") and tab.stored(:local, "show") is none
  open_file(tab, with_limit("10"))
  tab.click("Replace")
  expect limits(tab) == ["10"]
}

test "a show from before there were limits has a limit of 1, and the findings that it had" {
  tab = open_old_show(old_show, each(true, false))
  expect tab.texts(css(".finding h3")) == ["☕ Mug 20:05–20:10"]
  expect tab.texts(css(".finding p"))
    == ["It sells for $9.00 and costs $12.00, so you lose $3.00 an order."]
  expect limits(tab) == ["1"]
}
