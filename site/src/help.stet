// The keyboard's shortcuts, and the dialog that explains the page.
import widgets/dialog
import widgets/shortcuts { Command }
import ./state/editor
import ./state/history
import ./state/rehearsal

pub type Action = play | back | forward | join | undo | redo | help

pub const commands: List<Command<Action>> = [
  Command { id: :play, label: "Play or pause", keys: "k" },
  Command { id: :back, label: "Back a minute", keys: "j" },
  Command { id: :forward, label: "Forward a minute", keys: "l" },
  Command { id: :join, label: "Have the viewer join now", keys: "v" },
  Command { id: :undo, label: "Undo", keys: "mod+z" },
  Command { id: :redo, label: "Redo", keys: "mod+shift+z" },
  Command { id: :help, label: "Show this help", keys: "?" },
]

pub fn run(chosen: Action) {
  match chosen {
    :play => rehearsal.play_or_pause()
    :back => rehearsal.seek(rehearsal.now - 1)
    :forward => rehearsal.seek(rehearsal.now + 1)
    :join => rehearsal.join_at(rehearsal.now)
    :undo => history.undo_change()
    :redo => history.redo_change()
    :help => editor.show_help()
  }
}

pub view HelpDialog() {
  <dialog.Dialog class="help" aria-label="How it works" on.close={editor.close()}>
    <h2>"How it works"</h2>
    <p>
      <b>"Plan. "</b>
      "Drag anything on the timeline to move it, drag its edge to resize it, or click it to change "
      "it. With the keys, the arrows move it, Shift and an arrow resize it, and Delete removes it. "
      "A new one starts with the product that “Follow the host” gives at its start, or a coupon with "
      "any product."
    </p>
    <p>
      <b>"Rehearse. "</b>
      "Slide the white flag through the show, and the blue one to when the viewer joins. She is "
      "as sharp as can be: she claims each coupon at the last moment, so that it lasts longest, and "
      "spends the best combination."
    </p>
    <p>
      <b>"Orders. "</b>
      "An order is for one product, up to the limit per order that you set in the Products tab. "
      "Coupons work on its total. She buys the number with the lowest price each, unless you choose "
      "another under “How many” on the phone."
    </p>
    <p>
      <b>"Paid back. "</b>
      "Tick “Paid back to me” on a coupon if you get back what it takes off an order. That changes "
      "what you keep, and never what she pays."
    </p>
    <p>
      <b>"Check. "</b>
      "An order is below cost if its total, plus what's paid back, is less than its items and gifts "
      "cost you. The one that's listed loses you most, and needn't be the cheapest: she may miss a "
      "coupon that's paid back, and spend one of yours. The host's claim is false in any minute "
      "when nobody can get tonight's lowest price each. Where two prices on a chart would overlap, "
      "only the cheaper or the earlier is printed."
    </p>
    <p>
      <b>"Two tabs. "</b>
      "They share the show. Edits made at the same time are both kept, or else the tab that lost one "
      "says so, as long as you leave it open until both have caught up. An open form takes the other "
      "tab's changes to fields that you haven't changed, and a whole discount counts as one field."
    </p>
    <div class="keys"><shortcuts.Sheet commands={commands}/></div>
    <button on.click={editor.close()}>"Close"</button>
  </dialog.Dialog>
}
