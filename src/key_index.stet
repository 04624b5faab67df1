// Finds a map's entries by their keys, and remembers the order in which they were added.
import sha256

// A list stands here as a digest of its numbers. Lists can share their tails, so copies of them
// could take far more memory than the run is shown to use.
pub type Key = number(Int) | list(length: Size, digest: [u8; 32])

pub fn key_of_list(numbers: [Int]) -> Key {
  var hash = sha256.Sha256()
  for number in numbers { hash.add(u64.wrap(number).le_bytes()) }
  :list(numbers.size, hash.digest())
}

pub fn Key.item_count(self) -> Size {
  match self {
    :number(_) => 0
    :list(length, _) => length
  }
}

// The entries are numbered from 0, with no gaps.
pub type KeyIndex { added_at: Map<Key, Int> = Map(), additions: Int = 0 }

pub fn KeyIndex.new() -> KeyIndex { KeyIndex {} }

pub fn KeyIndex.find(self, key: Key) -> Size? { @added_at.position(key) }

pub fn KeyIndex.key_of(self, entry: Size) -> Key { @added_at.key_at(entry) }

// The new entry gets the next number.
pub fn KeyIndex.add(edit self, key: Key) {
  require @find(key) is none

  @added_at[key] = @additions
  @additions += 1
}

// The last entry takes the number of the one that's removed.
pub fn KeyIndex.remove(edit self, key: Key) { @added_at.swap_remove(key) }

pub fn KeyIndex.oldest_first(self) -> List<Size> {
  var entries = List.filled_by(@added_at.size, entry => Size(entry))
  entries.sort_by_int(entry => @added_at.value_at(entry))
  entries
}
