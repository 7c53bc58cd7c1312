// The show that's being planned, which is saved in the browser at each change.
import format { Flat }
import json
import storage
import extra/undo
import widgets/toasts
import ../rules/audit { Audit, audit }
import ../rules/edits { Move, Refusal }
import ../rules/journal { Edit, Journal, Saved }
import ../rules/sample
import ../rules/show { Show }
import ./ids { new_id }

live saved = storage.slot(
  "show",
  Saved { show: Flat(sample.friday_night) },
  from_text: read_saved,
  on.outside_change: take_outside_change(),
)

var my_edits = Journal(new_id())

// Whether an edit of this tab's was lost, and the message about it is yet to be closed.
live has_lost_edit = storage.slot("lost edit", false, area: :session, shows_notice: false)

// No step is forgotten, since one may hold the only copy of a show that was replaced.
var history = undo.History<Show>.new(1 << 56)

// A drag is drawn and audited as it goes, but is only saved when it's dropped.
var drag: Move? = none

live current = @saved.value.show.value
pub live show = with_move(@current, @drag)
pub live audits = @show.products.map(product => audit(@show, product))
pub live can_undo = @history.can_undo()
pub live can_redo = @history.can_redo()
pub live is_unreadable = @saved.is_unreadable

fn read_saved(text: Str) -> Saved? {
  found = try json.try_decode<Saved>(text)
  edits.check(found.show.value) catch _ { return none }
  found
}

// Undo would erase another tab's work, so the history ends when that saves.
fn take_outside_change() {
  @drag = none
  @history.clear()

  // Storage that was emptied isn't a save that lacks this tab's edits.
  if @saved.found is none { @my_edits.clear() } else { save_my_edits() }
}

// Saves the change from what this tab shows to `plan`, on top of the newest show that it can read,
// and returns that one. A drag ends here too, since its clip may be gone.
fn save(plan: Show) -> ignorable Show {
  @drag = none
  shown = copy @current
  @saved.read_again()
  newest = copy @current
  @my_edits.record(Edit { before: shown, after: plan })
  save_my_edits()
  newest
}

fn save_my_edits() {
  var next = copy @saved.value
  if @my_edits.add_missing_edits(edit next) is :some_lost { @has_lost_edit.set(true) }
  if next != @saved.value { @saved.set(next) }
}

task report_lost_edit {
  run while @has_lost_edit.value

  message = "Another tab saved at the same time, and a change made here was lost."
  _ = await toasts.show_with_button(message, "OK", kind: :error, duration: 0s)
  @has_lost_edit.set(false)
}

fn with_move(plan: Show, move: Move?) -> Show {
  var moved = copy plan
  if move is some(it) { edits.move_clip(edit moved, it) }
  moved
}

// Every edit goes through here, as one step that can be undone.
pub fn change(make_change: fn(edit Show)) fails Refusal {
  var next = copy @current
  make_change(edit next)
  edits.check(next)
  if next == @current { return }
  before = save(next)
  @history.record(before)
}

// This is for an edit that adds nothing, and so can't be refused.
pub fn adjust(make_change: fn(edit Show)) {
  change(make_change) catch refusal { panic("an adjustment was refused: {refusal.reason}") }
}

pub fn preview_move(move: Move?) { @drag = move }

pub fn finish_move() {
  move = @drag.take() else return
  adjust(plan => edits.move_clip(edit plan, move))
}

pub fn undo_change() {
  var plan = copy @current
  if @history.undo(edit plan) { save(plan) }
}

pub fn redo_change() {
  var plan = copy @current
  if @history.redo(edit plan) { save(plan) }
}

pub fn audit_of(product: Int) -> Audit? { @audits.first_where(it => it.product.id == product) }
