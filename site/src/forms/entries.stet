// Reads what's typed in a field, or refuses it with a sentence that names the field.
import unicode
import ../rules/clock
import ../rules/edits { Refusal }
import ../rules/money { Money, Price }
import ../rules/show { Show, TimeOfDay, minutes_a_day }
import ../rules/span { Minute }

const longest_name = 40

pub fn name(label: Str, text: Str) -> Text {
  trimmed = unicode.trim(text)
  if trimmed.is_empty() or trimmed.char_count() > longest_name {
    fail Refusal { reason: "“{label}” needs from 1 to {longest_name} characters." }
  }

  trimmed
}

// A third decimal is refused even if it's zero, since 1.250 may mean over a thousand.
fn plain_price(text: Str) -> Price? {
  decimals = text.cut('.').1 else ""
  if decimals.size > 2 or not text.bytes.all(c => c is '0'..='9' | '.') { return none }
  Price.of(try Money.read(text))
}

pub fn price(label: Str, text: Str) -> Price {
  if plain_price(text.trim()) is some(valid) { return valid }
  fail Refusal { reason: "“{label}” needs an amount such as 19.99, from 0 to a million." }
}

pub fn optional_price(label: Str, text: Str) -> Price? {
  if text.is_blank() { none } else { price(label, text) }
}

pub fn whole_number(label: Str, text: Str, least: Int, most: Int) -> Int {
  claim if succeeds { least <= result <= most }

  if text.trim().to_int() is some(number) and least <= number <= most { return number }
  fail Refusal { reason: "“{label}” needs a whole number from {least} to {most}." }
}

pub fn time_of_day(label: Str, text: Str) -> TimeOfDay {
  clock.parse(text) else fail Refusal { reason: "“{label}” needs a time such as 20:00." }
}

// Turns a time on the clock into a minute of the show.
pub fn minute(label: Str, text: Str, plan: Show) -> Minute {
  if clock.parse(text) is some(time) {
    elapsed = (time - plan.starts_at).floor_mod(minutes_a_day)
    if elapsed <= plan.length { return elapsed }
  }

  (first, last) = (clock.format(plan.starts_at), clock.format(plan.starts_at + plan.length))
  fail Refusal { reason: "“{label}” needs a time from {first} to {last}." }
}

expect price("Cost", " 19.9 ") == 19.90
expect price("Cost", "19.999") fails Refusal { .. }
expect price("Cost", "-1") fails Refusal { .. }
expect price("Cost", "1,50") fails Refusal { .. }
