// The show that's being planned.
import ../rules/audit { audit }
import ../rules/clock
import ../rules/money { Money }
import ../rules/sample
import ../rules/span { Span }

pub live show = sample.friday_night
pub live audits = @show.products.map(product => audit(@show, product))

// These write times and amounts as this show does.
pub fn time(minute: Int) -> Text { clock.format(@show.starts_at + minute) }

pub fn times(span: Span) -> Text { "{time(span.start)}–{time(span.end)}" }

pub fn money(amount: Money) -> Text { @show.currency.format(amount) }
