// Finds a map's entries by their keys, and remembers the order in which they were added.

pub type Key = number(Int)

// The entries are numbered from 0, with no gaps.
pub type KeyIndex { added_at: Map<Key, Int> = Map(), additions: Int = 0 }

pub fn KeyIndex.new() -> KeyIndex { KeyIndex {} }

pub fn KeyIndex.find(self, key: Key) -> Size? { @added_at.position(key) }

// The new entry gets the next number.
pub fn KeyIndex.add(edit self, key: Key) {
  require @find(key) is none

  @added_at[key] = @additions
  @additions += 1
}

// The last entry takes the number of the one that's removed.
pub fn KeyIndex.remove(edit self, key: Key) { @added_at.swap_remove(key) }

pub fn KeyIndex.oldest_first(self) -> List<Size> {
  var entries = List.filled_by(@added_at.size, entry => Size(entry))
  entries.sort_by_int(entry => @added_at.value_at(entry))
  entries
}
