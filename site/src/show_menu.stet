// The menu that starts a show over, and takes it into and out of the browser.
import browser
import icons { Icon }
import json
import uploads
import widgets/dialog
import widgets/menus
import widgets/toasts
import ./desk/report
import ./names
import ./rules/edits
import ./rules/sample
import ./rules/show { Show }
import ./state/editor
import ./state/plan
import ./state/rehearsal

const empty_show = Show {
  title: "Untitled show",
  starts_at: 20 * 60,
  length: 60,
  products: [],
  clips: [],
}

action replace_with(next: Show) {
  skip if running

  is_sure = await dialog.confirm(
    "Replace “{names.marked(plan.show.title)}” with “{names.marked(next.title)}”?",
    detail: "This browser keeps one show. Undo brings the old one back until you leave the page, "
      + "or make a change in another tab.",
    accept: "Replace",
  )
  if not is_sure { return }
  plan.change_or_panic(it => it = copy next)
  rehearsal.rewind()
}

action open(file: File) {
  skip if running

  text = await Files.read_text(file) else ""
  next = edits.read_show(text) catch refusal {
    toasts.show("{Files.name(file)} couldn't be opened. {refusal.reason}", kind: :error)
    return
  }

  replace_with(next)
}

fn download() {
  Files.download(File([json.encode(plan.show)], "{plan.show.title}.json"))
}

action copy_findings() {
  skip if running

  if await Clipboard.write(report.as_text()) {
    toasts.show("The findings are on the clipboard.", kind: :success)
  } else {
    toasts.show("This browser wouldn't copy them.", kind: :error)
  }
}

pub view ShowMenu() {
  <uploads.FileButton
    class="ghost"
    accept=".json"
    multiple={false}
    on.files={for file in value { open(file) }}
  >
    <Icon name={icons.folder_open}/>"Open"
  </uploads.FileButton>
  <menus.Menu>
    view label() { "Show" <Icon name={icons.chevron_down}/> }
    <menus.MenuItem on.click={editor.edit_settings()}>"Settings…"</menus.MenuItem>
    <menus.MenuItem on.click={copy_findings()}>"Copy the findings"</menus.MenuItem>
    <menus.MenuItem on.click={download()}>"Download"</menus.MenuItem>
    <menus.MenuItem on.click={replace_with(empty_show)}>"Start an empty show"</menus.MenuItem>
    <menus.MenuItem on.click={replace_with(sample.friday_night)}>"Load the sample"</menus.MenuItem>
  </menus.Menu>
}
