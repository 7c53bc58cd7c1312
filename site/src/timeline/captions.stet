// Shares out the empty parts of a row among the captions that don't fit in their clips.
import ../rules/span { Minute }
import ./layout { Placed }

// Places and widths here are in thousandths of a minute.
pub const per_minute = 1000

// A clip's drawing, the place in it where its caption would start, and the caption's full width.
data Slot { start: Int, home: Int, end: Int, width: Int } where start <= home < end

// A caption starts at `left`, and is cut short if it reaches `right`.
pub data Room { left: Int, right: Int }

// The room for each clip's caption, by the clip's id. `widths` has the captions that have been
// measured, as shares of the lane's width.
pub fn arrange(clips: [Placed], widths: Map<Int, F64>, show_length: Minute) -> Map<Int, Room> {
  lane_end = show_length * per_minute
  var rooms = Map<Int, Room>()
  for row in Set.of(clips.map(it => it.row)) {
    in_row = clips.filter(it => it.row == row).sorted_by(it => it.clip.span.start)
    slots = in_row.map(it => {
      share = widths.get(it.clip.id) else 0.0
      slot_for(it, (share * F64(lane_end)).ceil().to_int() else panic("a width is a number"))
    })

    for at, room in share_row(slots, lane_end) { rooms[in_row[at].clip.id] = room }
  }

  rooms
}

fn slot_for(placed: Placed, width: Int) -> Slot {
  span = placed.clip.span

  // A short drop's caption goes on the stripes after it, where there's more room.
  home = if placed.reach - span.start > 3 * span.length() { span.end } else { span.start }
  Slot {
    start: span.start * per_minute,
    home: home * per_minute,
    end: placed.reach * per_minute,
    width,
  }
}

// A caption runs on past its clip's end, and starts early only if something is in its way.
fn share_row(slots: [Slot], lane_end: Int) -> List<Room> {
  // First see which can be whole, by packing each as far to the left as it will go.
  var is_whole = List<Bool>(), free_from = 0
  for at, slot in slots {
    fits = free_from + slot.width <= (slots.get(at + 1)?.start else lane_end)
    is_whole.push(fits)
    free_from = if fits { max(slot.end, free_from + slot.width) } else { slot.end }
  }

  // Then let each slide back toward its home, as far as the next one allows.
  var rooms = List<Room>(), right = lane_end
  for at, slot in reverse slots {
    left = if is_whole[at] { min(slot.home, right - slot.width) } else { slot.home }
    rooms.push(Room { left, right })
    right = min(left, slot.start)
  }

  rooms.reversed()
}
