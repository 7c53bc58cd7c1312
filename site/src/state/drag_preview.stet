// A drag is drawn and audited as it goes, but is only saved when it's dropped.
import ../rules/edits { Move }
import ../rules/show { Show }

var move: Move? = none

pub fn set(so_far: Move) { @move = so_far }

pub fn clear() { @move = none }

// Returns the move to save, or none if the drag has been called off.
pub fn finish() -> Move? { @move.take() }

pub fn applied_to(plan: Show) -> Show {
  var moved = copy plan
  if @move is some(it) { edits.move_clip(edit moved, it) }
  moved
}
