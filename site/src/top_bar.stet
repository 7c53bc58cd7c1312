// The show's name, the count of what's wrong with it, and the tools that act on all of it.
import icons { Icon }
import ./desk/findings { Tally }
import ./names { Name }
import ./show_menu { ShowMenu }
import ./state/editor
import ./state/history
import ./state/plan

pub view TopBar() {
  <header>
    <span class="logo"><Icon name={icons.radio}/></span>
    <hgroup>
      <h1><Name name={plan.show.title}/></h1>
      <p>"Live Sale Offer Timeline: find the lowest price before a viewer does"</p>
    </hgroup>
    <Tally/>
    <div class="tools">
      <button
        class="ghost icon"
        aria-label="Undo"
        data-tip="Undo"
        disabled={not history.can_undo}
        on.click={history.undo_change()}
      >
        <Icon name={icons.undo_2}/>
      </button>
      <button
        class="ghost icon"
        aria-label="Redo"
        data-tip="Redo"
        disabled={not history.can_redo}
        on.click={history.redo_change()}
      >
        <Icon name={icons.redo_2}/>
      </button>
      <ShowMenu/>
      <button
        class="ghost icon"
        aria-label="Help"
        data-tip="How it works"
        on.click={editor.show_help()}
      >
        <Icon name={icons.circle_question_mark}/>
      </button>
    </div>
  </header>
}
