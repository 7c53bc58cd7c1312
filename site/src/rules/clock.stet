// Times of day, as in "20:05".
import ./show { minutes_a_day }

// A show may run past midnight, so this wraps round.
pub fn format(minutes: Int) -> Text {
  time = minutes.floor_mod(minutes_a_day)
  "{(time / 60).zero_pad(2)}:{(time % 60).zero_pad(2)}"
}

expect format(20 * 60 + 5) == "20:05" and format(24 * 60 + 9) == "00:09"
