// What a word takes with it of its beat, while the phrase is edited.
import ./order { Hold }

// The words of one beat have the same number in `beat`. A word that's a beat by itself has none.
pub data Cue { beat: Int? = none, hold: Hold = 0 }

pub fn Cue.joins(self, other: Cue) -> Bool { @beat is not none and self == other }

// Puts a word into a row of them, without joining or parting any that are there.
pub fn insert(edit row: List<Cue>, at: Size, own: Cue) {
  require at <= row.size
  claim row.size == old row.size + 1
  claim row[..at] == (old row)[..at] and row[at + 1..] == (old row)[at..]
  claim if is_unbroken(old row) { is_unbroken(row) }

  (before, after) = (row.get(at - 1) else Cue {}, row.get(at) else Cue {})
  is_cut_off = row.any(it => it.joins(own)) and not before.joins(own) and not after.joins(own)
  row.insert(at, if before.joins(after) { before } else if is_cut_off { Cue {} } else { own })
}

// No word stands between two words of another beat.
pub spec fn is_unbroken(row: [Cue]) -> Bool {
  every last in 0..row.size {
    every between in 0..last {
      every first in 0..between {
        if row[first].joins(row[last]) { row[first].joins(row[between]) }
      }
    }
  }
}
