// Where things go on the timeline.
import ../rules/show { Clip, Content, Show }

pub table Track | label: Str      | noun: Str {
  segment       | "Segments"      | "segment"
  flash         | "Flash prices"  | "flash price"
  coupon        | "Coupon drops"  | "coupon drop"
  gift          | "Gifts"         | "gift"
  boast         | "Host's claims" | "host's claim"
}

pub fn track_of(content: Content) -> Track {
  match content {
    :segment(_) => :segment
    :flash(_) => :flash
    :coupon(_) => :coupon
    :gift(_) => :gift
    :boast(_) => :boast
  }
}

// `reach` is the minute at which the clip's drawing ends. A coupon's goes on until it has expired.
pub data Placed { clip: Clip, row: Int, reach: Int }

// Puts each of a track's clips in the first row that has room for it.
pub fn place(show: Show, track: Track) -> List<Placed> {
  clips = show.clips.filter(clip => track_of(clip.content) == track)
  var row_ends = List<Int>(), placed = List<Placed>()
  for clip in clips.sorted_by(clip => clip.span.start) {
    reach = min(clip.as_drop()?.expiry() else clip.span.end, show.length)
    row = row_ends.find_where(end => end <= clip.span.start) else row_ends.size
    if row == row_ends.size { row_ends.push(reach) } else { row_ends[row] = reach }
    placed.push(Placed { clip, row, reach })
  }

  // A clip keeps its place in the page as it's moved past another, and so keeps the focus.
  placed.sorted_by(it => it.clip.id)
}

// The minutes that the ruler names, which are round times on the clock.
pub fn ticks(show: Show) -> List<Int> {
  gap = if show.length <= 40 { 5 } else if show.length <= 150 { 10 } else { 15 }
  List
    .filled_by(show.length, minute => minute)
    .filter(minute => (show.starts_at + minute) % gap == 0)
}

pub fn percent(part: Int, whole: Int) -> F64 { F64(part) * 100.0 / F64(whole) }
