// Times of day, as in "20:05".
import ./show { TimeOfDay, minutes_a_day }

// A show may run past midnight, so this wraps round.
pub fn format(minutes: Int) -> Text {
  time = minutes.floor_mod(minutes_a_day)
  "{(time / 60).zero_pad(2)}:{(time % 60).zero_pad(2)}"
}

expect format(20 * 60 + 5) == "20:05" and format(24 * 60 + 9) == "00:09"

pub fn parse(text: Str) -> TimeOfDay? {
  (before, some(after)) = text.trim().cut(':') else return none
  (hours, minutes) = (try before.parse_digits(10), try after.parse_digits(10))
  if hours >= 24 or minutes >= 60 or after.size != 2 { return none }
  hours * 60 + minutes
}

expect parse(" 9:05 ") == 545 and parse("23:59") == 1439
expect ["24:00", "20:60", "20:5", "20", "-1:00", ""].all(text => parse(text) is none)
