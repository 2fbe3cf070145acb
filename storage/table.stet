// The hash table that finds the current generation's replies. It holds no keys, so a search offers
// every record whose key has the same hash.

import ./problem { Problem }
import ./volume { Extent }

pub data Entry { hash: u64, extent: Extent }

// No record is empty, so a size of 0 marks a vacant slot.
const vacant = Entry { hash: 0, extent: Extent { position: 0, size: 0 } }

fn Entry.is_vacant(self) -> Bool { @extent.size == 0 }

// The slots are probed in order, and at least a quarter of them are vacant.
pub type Table { slots: List<Entry>, pub readonly size: Size }
  claim @size == @slots.count(entry => not entry.is_vacant())

pub fn Table.new() -> Table { Table { slots: List.filled(16, vacant), size: 0 } }

pub fn Table.add(edit self, entry: Entry) {
  require entry.extent.size > 0
  claim @size == old @size + 1

  @size += 1
  if 4 * @size > 3 * @slots.size {
    var larger = List.filled(2 * @slots.size, vacant)
    for at, moved in @slots {
      invariant larger.count(slot => not slot.is_vacant())
        == @slots[..at].count(slot => not slot.is_vacant())

      if not moved.is_vacant() { put(edit larger, moved) }
    }

    @slots = larger
  }

  put(edit @slots, entry)
}

// Returns the first thing that `inspect` finds in a record with this hash.
pub fn Table.find<T: Owned>(self, hash: u64, inspect: fn(Extent) -> T? fails Problem) -> T?
    fails Problem {
  var at = home(@slots, hash)
  for _ in 0..@slots.size {
    entry = @slots[at]
    if entry.is_vacant() { break }
    if entry.hash == hash and inspect(entry.extent) is some(found) { return found }
    at = next(@slots, at)
  }

  none
}

pub fn Table.sorted_entries(self) -> List<Entry> {
  claim result.size == @size

  var entries = @slots.filter(entry => not entry.is_vacant())
  entries.sort_by(entry => entry.hash)
  entries
}

fn put(edit slots: [Entry], entry: Entry) {
  proved require not entry.is_vacant()
  claim slots.count(slot => not slot.is_vacant())
    == (old slots).count(slot => not slot.is_vacant()) + 1

  var at = home(slots, entry.hash)
  for _ in 0..slots.size {
    invariant slots == old slots

    if slots[at].is_vacant() {
      slots[at] = entry
      return
    }

    at = next(slots, at)
  }

  panic("a table always has a vacant slot")
}

// The hash's high bits choose the slot, so the slots are nearly in order of hash.
fn home(slots: [Entry], hash: u64) -> Int { Int(hash.mul_high(u64(slots.size))) }

fn next(slots: [Entry], at: Int) -> Int {
  if at + 1 == slots.size { 0 } else { at + 1 }
}
