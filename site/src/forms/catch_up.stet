// Another tab can save while a form is open. A field that hasn't been changed here then takes the
// new value, or else saving the form would put the old one back.
pub fn catch_up<T: Equal + Copy + Owned>(edit field: T, was: T, now: T) {
  if field == was { field = copy now }
}
