// Where things go on the timeline.
import ../rules/show { Clip, Content, Show }
import ../rules/span { Minute }

pub table Track | label: Str      | noun: Str      | usual_length: Int {
  segment       | "Segments"      | "segment"      | 15
  flash         | "Flash prices"  | "flash price"  | 8
  coupon        | "Coupon drops"  | "coupon drop"  | 3
  gift          | "Gifts"         | "gift"         | 10
  boast         | "Host's claims" | "host's claim" | 8
}

pub fn track_of(content: Content) -> Track {
  match content {
    :segment(_) => :segment
    :flash(_) => :flash
    :coupon(_) => :coupon
    :gift(_) => :gift
    :boast(_) => :boast
  }
}

// `reach` is the minute at which the clip's drawing ends. A coupon's goes on until it has expired.
pub data Placed { clip: Clip, row: Int, reach: Int }

// Puts each of a track's clips in the first row that has room for it.
pub fn place(show: Show, track: Track) -> List<Placed> {
  clips = show.clips.filter(clip => track_of(clip.content) == track)
  var row_ends = List<Int>(), placed = List<Placed>()
  for clip in clips.sorted_by(clip => clip.span.start) {
    reach = min(clip.as_drop()?.expiry() else clip.span.end, show.length)
    row = row_ends.find_where(end => end <= clip.span.start) else row_ends.size
    if row == row_ends.size { row_ends.push(reach) } else { row_ends[row] = reach }
    placed.push(Placed { clip, row, reach })
  }

  // A clip keeps its place in the page as it's moved past another, and so keeps the focus.
  clips.filter_map(clip => placed.first_where(it => it.clip.id == clip.id))
}

// The minutes that the ruler names, which are round times on the clock.
pub fn round_times(show: Show) -> List<Int> {
  gap = if show.length <= 40 { 5 } else if show.length <= 150 { 10 } else { 15 }
  List
    .filled_by(show.length, minute => minute)
    .filter(minute => (show.starts_at + minute) % gap == 0)
}

pub fn percent(part: Int, whole: Int) -> F64 { F64(part) * 100.0 / F64(whole) }

// The minute that's `x` pixels along a lane.
pub fn minute_at(show: Show, x: F64, width: F64) -> Minute {
  (x / max(width, 1.0) * F64(show.length)).floor().to_int_clamped(0, show.length - 1)
}
