// Chooses which of a chart's prices to print, so that none covers another.
import ../rules/money { Money }

// A price, the first minute of its stretch, and the edges of the box that it would be printed in.
pub data Label { price: Money, minute: Int, left: Int, right: Int, top: Int, bottom: Int }

fn Label.overlaps(self, other: Label) -> Bool {
  // Two boxes that aren't empty overlap only if they share a point.
  spec x = max(@left, other.left)
  spec y = max(@top, other.top)
  claim if result and covers(self, @left, @top) and covers(other, other.left, other.top) {
    covers(self, x, y) and covers(other, x, y)
  }

  @left < other.right and other.left < @right and @top < other.bottom and other.top < @bottom
}

spec fn covers(label: Label, x: Int, y: Int) -> Bool {
  label.left <= x < label.right and label.top <= y < label.bottom
}

spec fn is_dearer_or_later(label: Label, other: Label) -> Bool {
  label.price > other.price or (label.price == other.price and label.minute > other.minute)
}

// A price is left out only for a printed one that's in its way, and is no dearer or later.
spec fn is_settled(label: Label, printed: [Label]) -> Bool {
  printed.has(label) or any other in printed {
    other.overlaps(label) and not is_dearer_or_later(other, label)
  }
}

pub fn to_print(labels: [Label]) -> List<Label> {
  claim every label in result { labels.has(label) }
  claim every a in result {
    every b in result {
      every x: Int {
        every y: Int {
          if covers(a, x, y) and covers(b, x, y) { a == b }
        }
      }
    }
  }

  claim every label in labels { is_settled(label, result) }

  // The lowest is printed where it first occurs.
  claim every label in labels {
    if every other in labels { other == label or is_dearer_or_later(other, label) } {
      result.has(label)
    }
  }

  cheapest_first = labels.sorted_by(it => (it.price.units, it.minute))
  var printed = List<Label>()
  for at, label in cheapest_first {
    invariant every other in printed { cheapest_first[..at].has(other) }
    invariant every done in cheapest_first[..at] { is_settled(done, printed) }

    if not printed.any(other => other.overlaps(label)) { printed.push(label) }
  }

  printed
}
