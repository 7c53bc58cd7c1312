// What every form is: its fields as they're typed, which may not make sense yet.
import ../rules/edits { Refusal }
import ../rules/show { Show }

pub trait Form {
  // The form as it would open on this show, or none if what it edits isn't there.
  reopened(self, plan: Show) -> Self? uses nothing

  // `was` and `now` are the form as it would open before and after another tab's edit.
  follow(edit self, was: Self, now: Self) uses nothing

  // Reads the fields into the show, or refuses the first that makes no sense.
  save_to(self, edit plan: Show) fails Refusal uses nothing
}

// Another tab can save while a form is open. A field that hasn't been changed here then takes the
// new value, or else saving the form would put the old one back.
pub fn catch_up<T: Equal + Copy + Owned>(edit field: T, was: T, now: T) {
  if field == was { field = copy now }
}
