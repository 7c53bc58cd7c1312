// A browser has no lock on its storage, and a busy tab reads an old copy, so any save can overwrite
// another tab's. Each tab therefore remembers its edits, and makes again those that a save lacks.
import format { Flat }
import json { Json }
import ./merge { merge }
import ./show { Show }

// A show as the browser keeps it, which is with the number of each tab's last edit that it has.
pub data Saved { show: Flat<Show>, last_edits: Map<Int, Int> = Map() }
pub Saved is Json

fn Saved.has(self, tab: Int, number: Int) -> Bool { number <= (@last_edits.get(tab) else 0) }

// The show that a tab had, and what it made of it.
pub data Edit { before: Show, after: Show }

data Entry { number: Int, made: Edit }

pub type Outcome = all_kept | some_lost

// The edits that one tab has made, apart from those that were lost.
pub type Journal { tab: Int, entries: List<Entry> = [], count: Int = 0 }

pub fn Journal.new(tab: Int) -> Journal { Journal { tab } }

pub fn Journal.record(edit self, take made: Edit) {
  @count += 1
  @entries.push(Entry { number: @count, made })
}

pub fn Journal.clear(edit self) { @entries.clear() }

// Makes each edit that `saved` lacks, whole or not at all. One that clashes with it is lost.
pub fn Journal.add_missing_edits(edit self, edit saved: Saved) -> Outcome {
  // Either the save now has every edit, or the caller is told.
  claim if result is :all_kept {
    every entry in old @entries { saved.has(@tab, entry.number) }
  }

  // A save that came after them all is left alone, whatever it did with them.
  claim if every entry in old @entries { (old saved).has(@tab, entry.number) } {
    result is :all_kept and saved == old saved
  }

  claim every tab: Int {
    tab == @tab or saved.last_edits.get(tab) == (old saved).last_edits.get(tab)
  }

  var lost = List<Int>()
  for entry in @entries {
    if saved.has(@tab, entry.number) { continue }
    merged = merge(entry.made.before, entry.made.after, saved.show.value) catch _ {
      lost.push(entry.number)
      continue
    }

    saved.show = Flat(merged)
    saved.last_edits[@tab] = entry.number
  }

  @entries.retain(entry => not lost.has(entry.number))
  if lost.is_empty() { :all_kept } else { :some_lost }
}
