// The dialog that every form is in, which saves it and has it follow other tabs. A click outside
// doesn't close it, so typing is never lost to a slip of the mouse.
import widgets/dialog
import ../state/editor
import ../state/plan
import ./form { Form }

// `removal` is the label of the button that deletes what's being edited, if there's to be one.
pub view FormDialog<F: Form + Copy + Owned>(
  title: Str,
  edit entered: F,
  removal: Str? = none,
  children: view(),
  on.remove,
) {
  var last_seen = copy @entered
  var problem: Text? = none

  task follow_other_tabs {
    restart on plan.show

    now = @last_seen.reopened(plan.show) else return
    @entered.follow(@last_seen, now)
    @last_seen = now
  }

  fn save() {
    plan.change(it => @entered.save_to(edit it)) catch refusal {
      @problem = refusal.reason
      return
    }

    editor.close()
  }

  <dialog.AlertDialog class="form-dialog" aria-label={title} on.close={editor.close()}>
    <form on.submit={save()}>
      <h2>{title}</h2>
      <div class="fields">children()</div>
      if @problem is some(reason) { <p class="alert danger" role="alert">{reason}</p> }
      <footer>
        if removal is some(label) {
          <button type="button" class="ghost danger" on.click={on.remove()}>{label}</button>
        }
        <button type="button" class="cancel" on.click={editor.close()}>"Cancel"</button>
        <button class="primary">"Save"</button>
      </footer>
    </form>
  </dialog.AlertDialog>
}

pub view Field(label: Str, hint: Str = "", edit text: Text, ...input) {
  <label>
    {label}
    <input aria-label={label} autocomplete="off" value={edit @text} .../>
    if not hint.is_empty() { <small>{hint}</small> }
  </label>
}
