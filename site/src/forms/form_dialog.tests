import test_tabs { css, open_tab }
import ../helpers { FormName, nudge, save_form }

with test_tabs

test "saving a form that wasn't touched isn't an edit" {
  tab = open_tab("/")
  for form in [FormName.clip("Welcome"), :product("Sneakers"), :settings] {
    save_form(tab, form, [])
    expect tab.count(css("dialog")) == 0
  }

  expect tab.is_disabled("Undo") and tab.stored(:local, "show") is none
  nudge(tab, "Welcome", "right")
  tab.click("Undo")
  save_form(tab, :clip("Welcome"), [])
  expect tab.is_enabled("Redo")
}
