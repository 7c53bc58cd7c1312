import test_tabs { css, open_tab }
import ./helpers {
  choose_from_menu, copy_findings, mug_show, open_file, open_in_other_browser, open_show, save_form,
}

with test_tabs

test "an empty show asks for a product first, and has nothing to report" {
  tab = open_tab("/")
  choose_from_menu(tab, "Start an empty show")
  tab.click("Cancel")
  expect tab.count(css(".clip")) == 20
  choose_from_menu(tab, "Start an empty show")
  tab.click("Replace")
  expect tab.texts(css(".tally span")) == ["0 prices below cost", "0 false claims"]
  expect tab.is_disabled("Add a segment")
  tab.click("Add the first product")
  tab.type("Name", "Mug")
  tab.type("List price", "9.50")
  tab.type("Cost to you", "10")
  tab.click("Save")
  save_form(tab, :new_clip(:segment), [])
  expect tab.texts(css(".finding h3")) == ["📦 Mug 20:00–21:00"]
  expect tab.texts(css(".route li")) == ["Join by 20:00", "Buy at 20:00 for $9.50"]
}

test "Undo brings back a show that was replaced, after 200 presses of an arrow key" {
  set_time_limit(5m)
  tab = open_show(mug_show([]))
  choose_from_menu(tab, "Load the sample")
  tab.click("Replace")
  tab.focus("Welcome coupon, 20:02–20:07")
  for press in 0..200 {
    tab.press(if press % 2 == 0 { "right" } else { "left" })
  }

  for _ in 0..201 { tab.press("ctrl+z") }
  expect tab.texts(css("h1")) == ["Mug show"]
}

test "a show that's downloaded can be opened in another browser" {
  tab = open_tab("/")
  tab.press_in("Welcome coupon, 20:02–20:07", "right")
  expect open_in_other_browser(tab).is_visible("Welcome coupon, 20:03–20:08")
}

test "a file that isn't a show changes nothing" {
  tab = open_tab("/")
  open_file(tab, "[1, 2]", name: "notes.json")
  expect tab.is_visible("notes.json couldn't be opened. It isn't a show from this page.")
  expect tab.is_disabled("Undo")
}

test "the copied findings have each order" {
  expect copy_findings(open_tab("/"))[8..10] == [
    "- Espresso Maker, 21:08–21:15. It sells for $143.10 and costs $146.00 with gifts, so you lose $2.90 an order.",
    "  Join by 20:51 > Claim Big spender at 20:51 > Claim Thank you at 21:08 > Buy at 21:08 for $143.10",
  ]
}
