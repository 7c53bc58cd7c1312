// The show that's being planned, its audit, and the way to change it.
import ../rules/audit { Audit, audit }
import ../rules/edits { Refusal }
import ../rules/journal { Edit }
import ../rules/show { Show }
import ./drag_preview
import ./history
import ./saving

pub live show = drag_preview.applied_to(saving.show)
pub live audits = @show.products.map(product => audit(@show, product))

pub fn audit_of(product: Int) -> Audit? { @audits.first_where(it => it.product.id == product) }

// Every edit goes through here, as one step that can be undone.
pub fn change(make_change: fn(edit Show) fails Refusal) fails Refusal {
  var made = Edit { before: saving.show, after: saving.show }
  make_change(edit made.after)
  edits.check(made.after)
  if made.after == made.before { return }

  // Undo goes back to the newest show, so that it keeps whatever another tab has just saved.
  saving.read_newest()
  history.record(saving.show)
  saving.save(made)
}

// This is for a change that only a bug could have refused: a move, a deletion, a change to the
// coupon rules, or a whole show that has already been checked.
pub fn change_or_panic(make_change: fn(edit Show)) {
  change(make_change) catch refusal { panic("a safe change was refused: {refusal.reason}") }
}
