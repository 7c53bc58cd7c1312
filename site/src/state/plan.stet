// The show that's being planned, which is saved in the browser at each change.
import storage
import extra/undo
import ../rules/audit { Audit, audit }
import ../rules/clock
import ../rules/edits { Move, Refusal }
import ../rules/money { Money }
import ../rules/sample
import ../rules/show { Show }
import ../rules/span { Span }

live saved = storage.slot(
  "show",
  sample.friday_night,
  from_text: read_saved,
  on.outside_change: take_outside_change(),
)

// No step is forgotten, since one may hold the only copy of a show that was replaced.
var history = undo.History<Show>.new(1 << 56)

// A drag is drawn and audited as it goes, but is only saved when it's dropped.
var drag: Move? = none

pub live show = with_move(@saved.value, @drag)
pub live audits = @show.products.map(product => audit(@show, product))
pub live can_undo = @history.can_undo()
pub live can_redo = @history.can_redo()
pub live is_unreadable = @saved.is_unreadable

fn read_saved(text: Str) -> Show? {
  some(edits.read_show(text)) catch _ { none }
}

// Undo would erase another tab's work, so the history ends when that saves.
fn take_outside_change() {
  @drag = none
  @history.clear()
}

// A drag ends here too, since its clip may be gone.
fn save(plan: Show) {
  @drag = none
  @saved.set(plan)
}

fn with_move(plan: Show, move: Move?) -> Show {
  var moved = copy plan
  if move is some(it) { edits.move_clip(edit moved, it) }
  moved
}

// Every edit goes through here, as one step that can be undone.
pub fn change(make_change: fn(edit Show)) fails Refusal {
  var next = copy @saved.value
  make_change(edit next)
  edits.check(next)
  if next == @saved.value { return }
  @history.record(@saved.value)
  save(next)
}

// This is for an edit that adds nothing, and so can't be refused.
pub fn adjust(make_change: fn(edit Show)) {
  change(make_change) catch refusal { panic("an adjustment was refused: {refusal.reason}") }
}

pub fn preview_move(move: Move?) { @drag = move }

pub fn finish_move() {
  move = @drag.take() else return
  adjust(plan => edits.move_clip(edit plan, move))
}

pub fn undo_change() {
  var plan = copy @saved.value
  if @history.undo(edit plan) { save(plan) }
}

pub fn redo_change() {
  var plan = copy @saved.value
  if @history.redo(edit plan) { save(plan) }
}

pub fn audit_of(product: Int) -> Audit? { @audits.first_where(it => it.product.id == product) }

// These write times and amounts as this show does.
pub fn time(minute: Int) -> Text { clock.format(@show.starts_at + minute) }

pub fn times(span: Span) -> Text { "{time(span.start)}–{time(span.end)}" }

pub fn money(amount: Money) -> Text { @show.currency.format(amount) }
