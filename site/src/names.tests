import json
import test_tabs { BoundingBox, BrowserTab, css, open_tab }
import ./helpers { copy_findings, saved_show }
import ./rules/sample
import ./rules/show { Show }

with test_tabs

fn right_of(box: BoundingBox) -> F64 { box.x + box.width }

fn rename(tab: BrowserTab, openers: [Str], name: Str) {
  for target in openers { tab.click(target) }
  tab.type("Name", name)
  tab.click("Save")
}

fn open_renamed() -> BrowserTab {
  tab = open_tab("/")
  rename(tab, ["Early bird coupon, 20:12–20:16"], "خصم مبكر")
  rename(tab, ["Welcome coupon, 20:02–20:07"], "שלום")
  rename(tab, ["Products", "Edit Headphones"], "سماعات")
  rename(tab, ["Edit Espresso Maker"], "קפה")
  tab.click("Findings")
  tab
}

test "a loss's times come after an Arabic or Hebrew name" {
  tab = open_renamed()
  expect tab.texts(css(".topic-loss h3"))
    == ["🎧 سماعات 20:32–20:36", "🎧 سماعات 20:36–20:40", "☕ קפה 21:08–21:15"]
  times = tab.bounding_boxes(css(".topic-loss time"))
  for at, heading in tab.bounding_boxes(css(".topic-loss h3")) {
    expect (right_of(times[at]) - right_of(heading)).abs() < 0.1
  }
}

test "names are saved, downloaded and copied just as they were typed" {
  tab = open_renamed()
  copied = copy_findings(tab)
  expect copied.has(
    "- سماعات, 20:32–20:36. It sells for $71.40 and costs $78.00, so you lose $6.60 an order."
  )
  expect copied.has(
    "  Join by 20:06 > Claim שלום at 20:06 > Claim خصم مبكر at 20:15 > Claim Audio deal at 20:27"
      + " > Buy at 20:32 for $71.40"
  )

  for target in ["Show", "Download"] { tab.click(target) }
  expected = json.encode(sample.friday_night)
    .replace("Early bird", "خصم مبكر")
    .replace("Welcome", "שלום")
    .replace("Headphones", "سماعات")
    .replace("Espresso Maker", "קפה")
  expect tab.downloads()[0].text() == expected
  expect saved_show(tab) == json.decode<Show>(expected)
}
