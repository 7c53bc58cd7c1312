// A browser has no lock on its storage, and a busy tab reads an old copy, so any save can overwrite
// another tab's. Each tab therefore remembers its edits, and makes again those that a save lacks.
import format { Flat }
import json { Json }
import ./merge { merge }
import ./show { Show }

// A show as the browser keeps it, which is with the number of each tab's last edit that it has.
pub data Saved { show: Flat<Show>, last_edits: Map<Int, Int> = Map() }
pub Saved is Json

fn Saved.has(self, tab: Int, number: Int) -> Bool { number <= (@last_edits.get(tab) else 0) }

data Edit { number: Int, before: Show, after: Show }

// The edits that one tab has made, apart from those that were lost.
pub type Journal { tab: Int, edits: List<Edit> = [], count: Int = 0 }

pub fn Journal.new(tab: Int) -> Journal { Journal { tab } }

pub fn Journal.record(edit self, before: Show, after: Show) {
  @count += 1
  @edits.push(Edit { number: @count, before, after })
}

pub fn Journal.clear(edit self) { @edits.clear() }

// Makes each edit that `saved` lacks, whole or not at all. Returns false if one is lost.
pub fn Journal.replay(edit self, edit saved: Saved) -> Bool {
  // Either the save now has every edit, or the caller is told.
  claim if result {
    every made in old @edits { saved.has(@tab, made.number) }
  }

  // A save that came after them all is left alone, whatever it did with them.
  claim if every made in old @edits { (old saved).has(@tab, made.number) } {
    result and saved == old saved
  }

  claim every tab: Int {
    tab == @tab or saved.last_edits.get(tab) == (old saved).last_edits.get(tab)
  }

  var lost = List<Int>()
  for made in @edits {
    if saved.has(@tab, made.number) { continue }
    merged = merge(made.before, made.after, saved.show.value) catch _ {
      lost.push(made.number)
      continue
    }

    saved.show = Flat(merged)
    saved.last_edits[@tab] = made.number
  }

  @edits.retain(made => not lost.has(made.number))
  lost.is_empty()
}
