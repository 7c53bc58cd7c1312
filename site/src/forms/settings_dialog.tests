import test_tabs { css, open_tab }
import ../helpers { choose_from_menu, findings, perform, save_form }

with test_tabs

test "the settings refuse one field at a time, from the top" {
  tab = open_tab("/")
  save_form(tab, :settings, [
    :enter("Title", " "), :enter("Starts at", "24:00"), :enter("Length", "9"),
  ])
  for (refusal, field, mended) in [
    ("“Title” needs from 1 to 40 characters.", "Title", "Late"),
    ("“Starts at” needs a time such as 20:00.", "Starts at", "9:05"),
    ("“Length” needs a whole number from 10 to 360.", "Length", "90"),
  ] {
    expect tab.texts(css("dialog .alert")) == [refusal]
    perform(tab, [:enter(field, mended), :click("Save")])
  }

  expect tab.count(css("dialog")) == 0 and findings(tab, "loss")[0] == "09:37–09:41"
  choose_from_menu(tab, "Download")
  expect tab.downloads()[0].name == "Late.json"
}

test "a show can be moved across midnight, and into another currency" {
  tab = open_tab("/")
  save_form(tab, :settings, [:enter("Starts at", "23:30"), :enter("Currency", "€ Euro")])
  expect tab.texts(css(".topic-loss .finding:first-child .route li:last-child"))
    == ["Buy at 00:02 for €71.40"]
}

test "a show can't be cut short of its clips, and the playhead stays inside it" {
  tab = open_tab("/")
  save_form(tab, :settings, [:enter("Length", "60")])
  expect tab.is_visible("Something on the timeline runs until 21:30, after the show ends.")
  tab.type("Length", "120")
  tab.click("Save")
  tab.type("Playhead", "119")
  tab.click("Join now")
  tab.click("Undo")
  expect tab.texts(css(".clock")) == ["21:29"] and tab.texts(css(".total b")) == ["$89.00"]
}
