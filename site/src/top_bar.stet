// The show's name, and the count of what's wrong with it.
import icons { Icon }
import ./desk/findings { Tally }
import ./state/plan

pub view TopBar() {
  <header>
    <span class="logo"><Icon name={icons.radio}/></span>
    <hgroup>
      <h1>{plan.show.title}</h1>
      <p>"Live Sale Offer Timeline: find the lowest price before a viewer does"</p>
    </hgroup>
    <Tally/>
  </header>
}
