// Time in a show is counted in whole minutes from its start.
import json { Json }

pub const longest_show = 360

pub type Minute = Int where 0 <= it <= longest_show

// The minutes from `start` up to `end`, which isn't one of them.
pub data Span { start: Minute, end: Minute } where start < end
Span is Json

pub fn Span.has(self, minute: Int) -> Bool { @start <= minute < @end }

pub fn Span.length(self) -> Int { @end - @start }

expect Span { start: 5, end: 8 }.has(5) and not Span { start: 5, end: 8 }.has(8)
