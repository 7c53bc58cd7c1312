// Keeps the show in the browser's storage, which every tab shares. rules/journal.stet says how an
// edit survives another tab's save.
import format { Flat }
import json
import storage
import widgets/toasts
import ../rules/edits
import ../rules/journal { Edit, Journal, Saved }
import ../rules/sample
import ./drag_preview
import ./history
import ./ids { new_id }

live saved = storage.slot(
  "show",
  Saved { show: Flat(sample.friday_night) },
  from_text: read_saved,
  on.outside_change: take_outside_change(),
)

var my_edits = Journal(new_id())

// Whether an edit of this tab's was lost, and the message about it is yet to be closed.
live has_lost_edit = storage.slot("lost edit", false, area: :session, shows_notice: false)

pub live show = @saved.value.show.value
pub live is_unreadable = @saved.is_unreadable

fn read_saved(text: Str) -> Saved? {
  found = try json.try_decode<Saved>(text)
  edits.check(found.show.value) catch _ { return none }
  found
}

// A tab that was frozen hasn't heard what the others saved, so this comes before each save.
pub fn read_newest() { @saved.read_again() }

// Makes the edit to the newest show that has been read. A drag ends, since its clip may be gone.
pub fn save(take made: Edit) {
  drag_preview.clear()
  @my_edits.record(made)
  save_my_edits()
}

// Undo would erase another tab's work, so the history ends when that saves.
fn take_outside_change() {
  drag_preview.clear()
  history.clear()

  // Storage that was emptied isn't a save that lacks this tab's edits.
  if @saved.found is none { @my_edits.clear() } else { save_my_edits() }
}

fn save_my_edits() {
  var next = copy @saved.value
  if @my_edits.add_missing_edits(edit next) is :some_lost { @has_lost_edit.set(true) }
  if next != @saved.value { @saved.set(next) }
}

task report_lost_edit {
  run while @has_lost_edit.value

  message = "Another tab saved at the same time, and a change made here was lost."
  _ = await toasts.show_with_button(message, "OK", kind: :error, duration: 0s)
  @has_lost_edit.set(false)
}
