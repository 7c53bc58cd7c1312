// The phone, with orders of several.
import test_tabs { BrowserTab, css, open_tab }
import ../helpers { coupon_drop, mug, mug_show, open_show, save_form }
import ../rules/show { Flash, Gift }

with test_tabs

const twenty = coupon_drop("Twenty", :amount(20), min_spend: 40)

fn receipt(tab: BrowserTab) -> List<Text> { tab.texts(css(".receipt li")) }

fn chosen(tab: BrowserTab) -> List<Text> { tab.texts(css(".how-many option:checked")) }

test "How many is there just when the limit is over 1, with each number up to it" {
  tab = open_show(mug_show([(0, 3, twenty)]))
  expect not tab.is_visible("How many") and receipt(tab) == ["Mug $20.00", "She pays $20.00"]
  save_form(tab, :product("Mug"), [:enter("Limit per order", "3")])
  expect tab.is_visible("How many") and chosen(tab) == ["Cheapest"]
  expect tab.texts(css(".how-many option")) == ["Cheapest", "1", "2", "3"]
}

test "she buys the cheapest order, or the chosen number, or the limit if that's fewer" {
  tab = open_show(mug_show([(0, 3, twenty)], limit: 5))
  tab.type("Playhead", "5")
  two: List<Text> = [
    "Mug × 2 $40.00",
    "🎟️ Twenty $20 off, claimed 20:02 −$20.00",
    "She pays $20.00",
    "$10.00 each",
  ]
  expect receipt(tab) == two
  expect tab.texts(css(".backstage dd")) == ["$24.00", "$4.00"] and tab.is_visible("You lose")

  tab.type("How many", "1")
  expect receipt(tab) == ["Mug $20.00", "She pays $20.00"]
  expect tab.texts(css(".wallet small")) == ["$20 off, min. spend $40 · Price too low"]

  tab.type("How many", "3")
  expect receipt(tab)[2..] == ["She pays $40.00", "$13.34 each"]
  expect tab.texts(css(".backstage dd")) == ["$36.00", "$4.00"] and tab.is_visible("You keep")

  save_form(tab, :product("Mug"), [:enter("Limit per order", "2")])
  expect receipt(tab) == two and chosen(tab) == ["2"]
  tab.click("Undo")
  expect receipt(tab)[0] == "Mug × 3 $60.00" and chosen(tab) == ["3"]
  tab.type("How many", "Cheapest")
  expect receipt(tab) == two
}

test "a chosen number stays as the playhead moves and the product changes, and isn't saved" {
  tab = open_tab("/")
  save_form(tab, :product("Headphones"), [:enter("Limit per order", "4")])
  save_form(tab, :product("Espresso Maker"), [:enter("Limit per order", "2")])
  saved = tab.stored(:local, "show")
  tab.type("How many", "4")
  for (minute, item, number) in [
    ("44", "Headphones × 4", "4"),
    ("45", "Espresso Maker × 2", "2"),
    ("70", "Sneakers", ""),
    ("20", "Headphones × 4", "4"),
  ] {
    tab.type("Playhead", minute)
    expect tab.texts(css(".item span")) == [item] and chosen(tab).join("") == number
  }

  expect tab.stored(:local, "show") == saved
  tab.reload()
  expect chosen(tab) == ["Cheapest"]
}

test "another show starts at Cheapest" {
  tab = open_show(mug_show([], limit: 5))
  tab.type("How many", "4")
  for step in ["Show", "Load the sample", "Replace"] { tab.click(step) }
  save_form(tab, :product("Dew Serum"), [:enter("Limit per order", "5")])
  expect chosen(tab) == ["Cheapest"]
}

test "the savings, her coupons' reasons and the cost are for the whole order, with one gift" {
  tab = open_show(
    mug_show(
      [
        (0, 20, :flash(Flash { product: mug.id, price: 15 })),
        (0, 20, :gift(Gift { product: mug.id, name: "Tea", cost: 4 })),
        (0, 20, coupon_drop("Brand", :amount(6), kind: :brand)),
        (0, 20, coupon_drop("Bonus", :amount(1), min_spend: 45)),
      ],
      limit: 3,
    )
  )
  tab.type("How many", "3")
  expect receipt(tab) == [
    "Mug × 3 $60.00",
    "⚡ Flash price Now $15.00 each −$15.00",
    "🎟️ Brand $6 off, claimed 20:19 −$6.00",
    "🎁 Tea Free",
    "She pays $39.00",
    "$13.00 each",
  ]
  expect tab.texts(css(".wallet small"))[1]
    == "$1 off, min. spend $45 · Price too low after earlier discounts"
  expect tab.texts(css(".backstage dd")) == ["$40.00", "$1.00"] and tab.is_visible("You lose")
}

test "a percentage is rounded on the total, and a tie in the price each goes to one item" {
  var plan = mug_show([(0, 3, coupon_drop("Fifteen", :percent(15, none)))], limit: 10)
  plan.products[0].list_price = 19.99
  tab = open_show(plan)
  expect receipt(tab)[0] == "Mug $19.99" and receipt(tab)[2..] == ["She pays $17.00"]
  for (number, total) in [("2", "$33.99"), ("10", "$169.92")] {
    tab.type("How many", number)
    expect receipt(tab)[2..] == ["She pays {total}", "$17.00 each"]
  }
}
