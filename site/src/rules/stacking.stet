// Which kinds of coupon go together, and which comes first.
import json { Json }
import ./coupon { Kind }

pub type Sequence = List<Kind>
  where it.size == Kind.all.size and Kind.all.all(kind => it.has(kind)),
    "must name each kind of coupon once"

// The show's stated sequence of discounts, and the pairs of kinds that can't share a checkout.
pub data Stacking {
  sequence: Sequence = [:brand, :shop, :platform, :fan],
  clashes: List<(Kind, Kind)> = [],
}

Stacking is Json { sequence as "order" }

pub fn Stacking.combines(self, a: Kind, b: Kind) -> Bool {
  claim result == (a != b and not @clashes.has((a, b)) and not @clashes.has((b, a)))

  a != b and not @clashes.any(pair => pair == (a, b) or pair == (b, a))
}

pub fn Stacking.set_combines(edit self, a: Kind, b: Kind, combines: Bool) {
  claim @sequence == old @sequence and every first: Kind {
    every second: Kind {
      is_this_pair = first != second and ((first, second) == (a, b) or (first, second) == (b, a))
      @combines(first, second)
        == if is_this_pair { combines } else { (old self).combines(first, second) }
    }
  }

  @clashes.retain(pair => pair != (a, b) and pair != (b, a))
  if not combines { @clashes.push((a, b)) }
}

// Whether one checkout can apply a coupon of the kind `later` after one of the kind `earlier`.
pub fn Stacking.allows(self, earlier: Kind, later: Kind) -> Bool {
  claim result == (@combines(earlier, later) and @rank(earlier) < @rank(later))

  @rank(earlier) < @rank(later) and @combines(earlier, later)
}

pub fn Stacking.rank(self, kind: Kind) -> Size {
  claim result < @sequence.size and @sequence[result] == kind

  @sequence.find(kind) else panic("the sequence names every kind")
}
