// Writes times and amounts by the show's start and currency.
import ../rules/clock
import ../rules/money { Money }
import ../rules/span { Span }
import ./plan

pub fn time(minute: Int) -> Text { clock.format(plan.show.starts_at + minute) }

pub fn times(span: Span) -> Text { "{time(span.start)}–{time(span.end)}" }

pub fn money(amount: Money) -> Text { plan.show.currency.format(amount) }
