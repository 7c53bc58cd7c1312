// Time in a show is counted in whole minutes from its start.
import json { Json }

pub const longest_show = 360

pub type Minute = Int where 0 <= it <= longest_show

// The minutes from `start` up to `end`, which isn't one of them.
pub data Span { start: Minute, end: Minute } where start < end
Span is Json

pub fn Span.has(self, minute: Int) -> Bool {
  claim result == (0 <= minute - @start < @length())

  @start <= minute < @end
}

pub fn Span.length(self) -> Int { @end - @start }

expect Span { start: 5, end: 8 }.has(5) and not Span { start: 5, end: 8 }.has(8)

// Where a span is held while it's dragged.
pub type Grip = whole | start | end

// Moves the part that's held by `minutes`, or as far as it can go in a show of this length.
pub fn Span.dragged(self, grip: Grip, minutes: i32, show_length: Minute) -> Span {
  require @end <= show_length
  claim result.end <= show_length
  claim if minutes == 0 { result == self }
  claim match grip {
    :whole => result.length() == @length()
    :start => result.end == @end
    :end => result.start == @start
  }

  // It goes all the way, unless it stops at an end of the show or at one minute's length.
  spec moved = if grip is :end { result.end - @end } else { result.start - @start }
  spec is_at_first = if grip is :end { result.length() == 1 } else { result.start == 0 }
  spec is_at_last = if grip is :start { result.length() == 1 } else { result.end == show_length }
  claim moved == minutes or (moved > minutes and is_at_first) or (moved < minutes and is_at_last)

  match grip {
    :whole => {
      shift = Int(minutes).clamp(-@start, show_length - @end)
      Span { start: @start + shift, end: @end + shift }
    }
    :start => Span { start: (@start + minutes).clamp(0, @end - 1), end: @end }
    :end => Span { start: @start, end: (@end + minutes).clamp(@start + 1, show_length) }
  }
}

expect Span { start: 5, end: 8 }.dragged(:whole, 99, 20) == Span { start: 17, end: 20 }
expect Span { start: 5, end: 8 }.dragged(:start, 9, 20) == Span { start: 7, end: 8 }
expect Span { start: 5, end: 8 }.dragged(:end, -1, 20) == Span { start: 5, end: 7 }
