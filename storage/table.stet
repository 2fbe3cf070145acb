// The hash table that finds the current generation's replies and releases. It holds no keys, so a
// search offers every record whose key has the same hash.

import ./volume { Extent }

pub data Entry { hash: u64, extent: Extent }

// No record is empty, so a size of 0 marks a vacant slot.
const vacant = Entry { hash: 0, extent: Extent { position: 0, size: 0 } }

fn Entry.is_vacant(self) -> Bool { @extent.size == 0 }

// The slots are probed in order, and at least a quarter of them are vacant.
pub type Table { slots: List<Entry>, pub readonly size: Size } where slots.size > 0
  claim @size == taken_count(@slots)
  claim has_no_gaps(@slots)

pub spec fn Table.has(self, entry: Entry) -> Bool { not entry.is_vacant() and @slots.has(entry) }

pub fn Table.new() -> Table {
  claim result.size == 0 and every entry: Entry { not result.has(entry) }

  Table { slots: List.filled(16, vacant), size: 0 }
}

pub fn Table.add(edit self, entry: Entry) {
  require entry.extent.size > 0
  claim @size == old @size + 1
  claim every other: Entry { @has(other) == (other == entry or (old self).has(other)) }

  @size += 1
  if 4 * @size > 3 * @slots.size { @slots = doubled(@slots) }
  put(edit @slots, entry)
}

pub fn Table.remove(edit self, entry: Entry) {
  claim @size <= old @size
  claim every other: Entry {
    if other == entry {
      (old self).has(other) or not @has(other)
    } else {
      @has(other) == (old self).has(other)
    }
  }

  slot = find(@slots, entry) else return
  vacate(edit @slots, slot)
  @size -= 1
}

// Returns the place of each record whose key has this hash.
pub fn Table.extents_with(self, hash: u64) -> List<Extent> {
  claim every extent: Extent { result.has(extent) == @has(Entry { hash, extent }) }

  var extents = List<Extent>(), at = home(@slots.size, hash)
  for probes in 0..@slots.size {
    invariant probes == @slots.size or probes == probes_before(@slots.size, hash, at)
    invariant every slot, seen in @slots {
      if seen.hash == hash and probes_before(@slots.size, hash, slot) < probes {
        extents.has(seen.extent)
      }
    }

    entry = @slots[at]
    if entry.is_vacant() { break }
    if entry.hash == hash { extents.push(entry.extent) }
    at = next(@slots, at)
  }

  extents
}

pub fn Table.sorted_entries(self) -> List<Entry> {
  claim result.size == @size and is_sorted(result)
  claim every entry: Entry { result.has(entry) == @has(entry) }

  var entries = @slots.filter(entry => not entry.is_vacant())
  entries.sort_by(entry => entry.hash)
  entries
}

pub spec fn is_sorted(entries: [Entry]) -> Bool {
  every j in 0..entries.size {
    every i in 0..j { entries[i].hash <= entries[j].hash }
  }
}

fn doubled(slots: [Entry]) -> List<Entry> {
  claim result.size == 2 * slots.size
  claim taken_count(result) == taken_count(slots) and has_no_gaps(result)
  claim every entry: Entry { entry.is_vacant() or result.has(entry) == slots.has(entry) }

  var larger = List.filled(2 * slots.size, vacant)
  for moved in slots {
    if not moved.is_vacant() { put(edit larger, moved) }
  }

  larger
}

fn put(edit slots: [Entry], entry: Entry) {
  proved require not entry.is_vacant() and has_no_gaps(slots)
  claim taken_count(slots) == taken_count(old slots) + 1 and has_no_gaps(slots)
  claim every other: Entry {
    other.is_vacant() or slots.has(other) == (other == entry or (old slots).has(other))
  }

  var at = home(slots.size, entry.hash)
  for probes in 0..slots.size {
    invariant probes == slots.size
      or (0 <= at < slots.size and probes == probes_before(slots.size, entry.hash, at))

    if slots[at].is_vacant() {
      slots[at] = entry
      return
    }

    at = next(slots, at)
  }

  panic("a table always has a vacant slot")
}

fn find(slots: [Entry], entry: Entry) -> Size? {
  claim if result is some(slot) { slots.get(slot) == entry and not entry.is_vacant() }

  var at = home(slots.size, entry.hash)
  for _ in 0..slots.size {
    if slots[at].is_vacant() { break }
    if slots[at] == entry { return at }
    at = next(slots, at)
  }

  none
}

// A search mustn't stop at the gap, so each later entry whose search would pass it is moved into
// it.
fn vacate(edit slots: [Entry], slot: Size) {
  proved require slot < slots.size and not slots[slot].is_vacant() and has_no_gaps(slots)
  claim taken_count(slots) == taken_count(old slots) - 1 and has_no_gaps(slots)
  claim every other: Entry {
    other.is_vacant() or other == (old slots)[slot] or slots.has(other) == (old slots).has(other)
  }

  var gap = slot, at = next(slots, slot)
  while not slots[at].is_vacant() {
    invariant 0 <= gap < slots.size and 0 <= at < slots.size and slots[gap] == (old slots)[slot]
    invariant taken_count(slots) == taken_count(old slots)
    invariant every other: Entry { slots.has(other) == (old slots).has(other) }
    invariant every kept, entry in slots {
      every free, other in slots {
        if kept != gap and other.is_vacant() and not entry.is_vacant() {
          probes_before(slots.size, entry.hash, kept) < probes_before(slots.size, entry.hash, free)
        }
      }
    }

    invariant every passed, entry in slots {
      if 0 < steps(slots.size, gap, passed) < steps(slots.size, gap, at) {
        probes_before(slots.size, entry.hash, passed) < probes_before(slots.size, entry.hash, gap)
      }
    }

    hash = slots[at].hash
    if probes_before(slots.size, hash, gap) < probes_before(slots.size, hash, at) {
      slots.swap(gap, at)
      gap = at
    }

    at = next(slots, at)
  }

  slots[gap] = vacant
}

// The hash's high bits choose the slot, so the slots are nearly in order of hash.
fn home(slot_count: Size, hash: u64) -> Int {
  claim 0 <= result and (result < slot_count or slot_count == 0)

  Int(hash.mul_high(u64(slot_count)))
}

fn next(slots: [Entry], at: Int) -> Int {
  if at + 1 == slots.size { 0 } else { at + 1 }
}

spec fn taken_count(slots: [Entry]) -> Int { slots.count(entry => not entry.is_vacant()) }

// How many slots a search for this hash tries before it comes to `slot`.
fn probes_before(slot_count: Size, hash: u64, slot: Int) -> Int {
  steps(slot_count, home(slot_count, hash), slot)
}

fn steps(slot_count: Size, from: Int, to: Int) -> Int {
  if to >= from { to - from } else { to + slot_count - from }
}

// A search stops at a vacant slot, so it mustn't come to one before an entry with its hash.
spec fn has_no_gaps(slots: [Entry]) -> Bool {
  Size.of(slots.size) is some(count) and every slot, entry in slots {
    every gap, other in slots {
      if other.is_vacant() and not entry.is_vacant() {
        probes_before(count, entry.hash, slot) < probes_before(count, entry.hash, gap)
      }
    }
  }
}
