// Joins the changes that two tabs made to one show. In each function, `was` is what both began
// with, and `mine` and `theirs` are what each made of it.
import ./coupon { Coupon, Kind }
import ./edits { is_valid }
import ./show { Clip, Content, Flash, Gift, Product, Segment, Show }
import ./stacking { Stacking }

// One show can't have both tabs' changes.
pub data Clash {}

// Whatever one tab left alone is as the other has it.
spec fn keeps_both<T: Equal>(was: T, mine: T, theirs: T, merged: T) -> Bool {
  (if mine == was { merged == theirs }) and (if theirs == was { merged == mine })
}

// The same for the item that has this id, which either tab may have added or deleted.
spec fn keeps_item<T: Item + Equal + Copy + Owned>(
  id: Int,
  was: [T],
  mine: [T],
  theirs: [T],
  merged: [T],
) -> Bool {
  keeps_both(find(was, id), find(mine, id), find(theirs, id), find(merged, id))
}

pub fn merge(was: Show, mine: Show, theirs: Show) -> Show fails Clash {
  claim if succeeds { is_valid(result) }
  claim if succeeds {
    keeps_both(was.title, mine.title, theirs.title, result.title)
      and keeps_both(was.starts_at, mine.starts_at, theirs.starts_at, result.starts_at)
      and keeps_both(was.length, mine.length, theirs.length, result.length)
      and keeps_both(was.currency, mine.currency, theirs.currency, result.currency)
  }

  claim if succeeds {
    every id: Int {
      keeps_item(id, was.products, mine.products, theirs.products, result.products)
        and keeps_item(id, was.clips, mine.clips, theirs.clips, result.clips)
    }
  }

  merged = Show {
    title: pick(was.title, mine.title, theirs.title),
    starts_at: pick(was.starts_at, mine.starts_at, theirs.starts_at),
    length: pick(was.length, mine.length, theirs.length),
    currency: pick(was.currency, mine.currency, theirs.currency),
    stacking: merge_stacking(was.stacking, mine.stacking, theirs.stacking),
    products: merge_lists(was.products, mine.products, theirs.products),
    clips: merge_lists(was.clips, mine.clips, theirs.clips),
  }

  edits.check(merged) catch _ { fail Clash {} }
  merged
}

// A field is never a mix. It's the one that was changed, or the same change made twice.
fn pick<T: Equal + Copy + Owned>(was: T, mine: T, theirs: T) -> T fails Clash {
  if mine == was { return copy theirs }
  if theirs != was and theirs != mine { fail Clash {} }
  copy mine
}

fn merge_stacking(was: Stacking, mine: Stacking, theirs: Stacking) -> Stacking fails Clash {
  if theirs == was { return copy mine }
  var merged = Stacking { ..theirs, sequence: pick(was.sequence, mine.sequence, theirs.sequence) }
  for a in Kind.all {
    for b in Kind.all {
      combines = mine.combines(a, b)
      if combines != was.combines(a, b) { merged.set_combines(a, b, combines) }
    }
  }

  merged
}

// A product or a clip. `merged` is called on the one that both tabs began with.
trait Item {
  item_id(self) -> Int
  merged(self, mine: Self, theirs: Self) -> Self fails Clash
    claim if succeeds { result.item_id() == @item_id() }
}

// The items come in the other tab's order, unless my edit changed which there are or where.
fn merge_lists<T: Item + Equal + Copy + Owned>(was: [T], mine: [T], theirs: [T]) -> List<T>
    fails Clash {
  claim if succeeds {
    every id: Int { keeps_item(id, was, mine, theirs, result) }
  }

  ids = if ids_of(mine) == ids_of(was) {
    ids_of(theirs) + ids_of(mine)
  } else {
    ids_of(mine) + ids_of(theirs)
  }

  var merged = List<T>()
  for at, id in ids {
    invariant every other: Int {
      if ids[..at].has(other) {
        keeps_item(other, was, mine, theirs, merged)
      } else {
        find(merged, other) is none
      }
    }

    if find(merged, id) is not none { continue }
    item: T? = match (find(was, id), find(mine, id), find(theirs, id)) {
      (some(a), some(b), some(c)) if b != a and c != a => a.merged(b, c)
      (a, b, c) => pick(a, b, c)
    }

    if item is some(kept) { merged.push(kept) }
  }

  merged
}

fn ids_of<T: Item>(items: [T]) -> List<Int> { items.map(item => item.item_id()) }

fn find<T: Item + Copy + Owned>(items: [T], id: Int) -> T? {
  items.first_where(item => item.item_id() == id)
}

Product is Item {
  fn item_id(self) -> Int { @id }

  fn merged(self, mine: Product, theirs: Product) -> Product fails Clash {
    Product {
      id: @id,
      name: pick(@name, mine.name, theirs.name),
      emoji: pick(@emoji, mine.emoji, theirs.emoji),
      list_price: pick(@list_price, mine.list_price, theirs.list_price),
      cost: pick(@cost, mine.cost, theirs.cost),
      limit: pick(@limit, mine.limit, theirs.limit),
    }
  }
}

Clip is Item {
  fn item_id(self) -> Int { @id }

  fn merged(self, mine: Clip, theirs: Clip) -> Clip fails Clash {
    // Two presses of an arrow key are two moves, even if each tab's led to the same minute.
    if mine.span != @span and theirs.span != @span { fail Clash {} }
    Clip {
      id: @id,
      span: pick(@span, mine.span, theirs.span),
      content: merge_content(@content, mine.content, theirs.content),
    }
  }
}

fn merge_content(was: Content, mine: Content, theirs: Content) -> Content fails Clash {
  match (was, mine, theirs) {
    (:segment(a), :segment(b), :segment(c)) => :segment(Segment {
      product: pick(a.product, b.product, c.product),
      stays_listed: pick(a.stays_listed, b.stays_listed, c.stays_listed),
    })
    (:flash(a), :flash(b), :flash(c)) => :flash(Flash {
      product: pick(a.product, b.product, c.product),
      price: pick(a.price, b.price, c.price),
    })
    (:coupon(a), :coupon(b), :coupon(c)) => :coupon(merge_coupon(a, b, c))
    (:gift(a), :gift(b), :gift(c)) => :gift(Gift {
      product: pick(a.product, b.product, c.product),
      name: pick(a.name, b.name, c.name),
      cost: pick(a.cost, b.cost, c.cost),
    })
    else => pick(was, mine, theirs)
  }
}

fn merge_coupon(was: Coupon, mine: Coupon, theirs: Coupon) -> Coupon fails Clash {
  claim if succeeds {
    result.discount == mine.discount or result.discount == theirs.discount
  }

  claim if succeeds { keeps_both(was, mine, theirs, result) }

  Coupon {
    name: pick(was.name, mine.name, theirs.name),
    kind: pick(was.kind, mine.kind, theirs.kind),
    discount: pick(was.discount, mine.discount, theirs.discount),
    min_spend: pick(was.min_spend, mine.min_spend, theirs.min_spend),
    valid_for: pick(was.valid_for, mine.valid_for, theirs.valid_for),
    product: pick(was.product, mine.product, theirs.product),
    works_on_flash: pick(was.works_on_flash, mine.works_on_flash, theirs.works_on_flash),
    is_paid_back: pick(was.is_paid_back, mine.is_paid_back, theirs.is_paid_back),
  }
}
