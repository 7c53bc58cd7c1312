// Shares out the empty parts of a row among the captions that don't fit in their clips.
import ../rules/span { Minute }
import ./layout { Placed }

// Places and widths here are in thousandths of a minute.
pub const per_minute = 1000

// A clip's drawing, the place in it where its caption would start, and the caption's full width.
data Slot { start: Int, home: Int, end: Int, width: Int } where start <= home < end and width >= 0

// A caption starts at `left`, and is cut short if it reaches `right`.
pub data Room { left: Int, right: Int }

// The room for each clip's caption, by the clip's id. `widths` has the captions that have been
// measured, as shares of the lane's width.
pub fn arrange(clips: [Placed], widths: Map<Int, F64>, show_length: Minute) -> Map<Int, Room> {
  lane_end = show_length * per_minute
  var rooms = Map<Int, Room>()
  for row in Set.of(clips.map(it => it.row)) {
    in_row = clips.filter(it => it.row == row).sorted_by(it => it.clip.span.start)
    slots = in_row.map(it => {
      share = widths.get(it.clip.id) else 0.0
      slot_for(it, (share * F64(lane_end)).ceil().to_int() else panic("a width is a number"))
    })

    for at, room in share_row(slots, lane_end) { rooms[in_row[at].clip.id] = room }
  }

  rooms
}

fn slot_for(placed: Placed, width: Int) -> Slot {
  span = placed.clip.span

  // A short drop's caption goes on the stripes after it, where there's more room.
  home = if placed.reach - span.start > 3 * span.length() { span.end } else { span.start }
  Slot {
    start: span.start * per_minute,
    home: home * per_minute,
    end: placed.reach * per_minute,
    width,
  }
}

// Where the next clip starts, or else the show ends.
fn limit(slots: [Slot], at: Size, lane_end: Int) -> Int {
  claim result == if at + 1 < slots.size { slots[at + 1].start } else { lane_end }

  slots.get(at + 1)?.start else lane_end
}

// Whether the caption at `at` is clear of the clips on either side and of the next caption.
spec fn is_clear(slots: [Slot], rooms: [Room], at: Int, lane_end: Int) -> Bool {
  (if at == 0 { 0 } else { slots[at - 1].end }) <= rooms[at].left
    and rooms[at].left <= rooms[at].right <= limit(slots, at, lane_end)
    and (if at + 1 < rooms.size { rooms[at].right <= rooms[at + 1].left })
}

// Where a clip and what shows of its caption end.
spec fn drawn_end(slot: Slot, room: Room) -> Int {
  max(slot.end, min(room.left + slot.width, room.right))
}

// A caption runs on past its clip's end, and starts early only if something is in its way.
fn share_row(slots: [Slot], lane_end: Int) -> List<Room> {
  require every at, slot in slots { 0 <= slot.start and slot.end <= limit(slots, at, lane_end) }
  claim result.size == slots.size
    and every at in 0..slots.size { is_clear(slots, result, at, lane_end) }

  // A caption is whole if it can go between the next clip and all that's drawn before its own.
  claim every at, slot in slots {
    from = if at == 0 { 0 } else { drawn_end(slots[at - 1], result[at - 1]) }
    if from + slot.width <= limit(slots, at, lane_end) {
      result[at].left + slot.width <= result[at].right
    }
  }

  // One that fits in its clip stays there.
  claim every at, slot in slots {
    if slot.home + slot.width <= slot.end { result[at].left == slot.home }
  }

  // First find how early each could start, if those before it were packed to the left.
  var earliest: List<Int> = [0]
  for at, slot in slots {
    invariant earliest.size == at + 1 and earliest[0] == 0 and every i in 0..at {
      earliest[i + 1] == packed_end(slots[i], earliest[i], limit(slots, i, lane_end))
    }

    earliest.push(packed_end(slot, earliest[at], limit(slots, at, lane_end)))
  }

  // Then let each that fits slide back toward its home, as far as the next one allows.
  var rooms = List.filled(slots.size, Room { left: 0, right: 0 }), right = lane_end
  for at, slot in reverse slots {
    invariant rooms.size == slots.size
      and right == (if at == slots.size { lane_end } else { min(rooms[at].left, slots[at].start) })
    invariant every i in at..slots.size {
      is_clear(slots, rooms, i, lane_end)
        and earliest[i] <= rooms[i].left
        and (if slots[i].home + slots[i].width <= slots[i].end { rooms[i].left == slots[i].home })
        and (if earliest[i] + slots[i].width <= limit(slots, i, lane_end) {
          rooms[i].left + slots[i].width <= rooms[i].right
        })
    }

    fits = earliest[at] + slot.width <= limit(slots, at, lane_end)
    left = if fits { min(slot.home, right - slot.width) } else { slot.home }
    rooms[at] = Room { left, right }
    right = min(left, slot.start)
  }

  rooms
}

// Where a clip and its caption end, if that starts at `from`. One that doesn't fit takes no room.
fn packed_end(slot: Slot, from: Int, until: Int) -> Int {
  if from + slot.width <= until { max(slot.end, from + slot.width) } else { slot.end }
}
