// Undo and Redo.
import extra/undo
import ../rules/journal { Edit }
import ../rules/show { Show }
import ./saving

// This is the largest Size. No step is forgotten, since one may hold the only copy of a show that
// was replaced.
const most_steps = 1 << 56

var steps = undo.History<Show>.new(most_steps)

pub live can_undo = @steps.can_undo()
pub live can_redo = @steps.can_redo()

pub fn record(before: Show) { @steps.record(before) }

pub fn clear() { @steps.clear() }

pub fn undo_change() {
  var earlier = copy saving.show
  if @steps.undo(edit earlier) { go_to(earlier) }
}

pub fn redo_change() {
  var later = copy saving.show
  if @steps.redo(edit later) { go_to(later) }
}

fn go_to(after: Show) {
  made = Edit { before: saving.show, after }
  saving.read_newest()
  saving.save(made)
}
