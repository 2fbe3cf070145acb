// A sealed generation's index: its entries on the disk, in order of hash, in pages that each end
// with a checksum. Only each page's first hash stays in memory, so a search reads one page.

import ./fields
import ./problem { Problem }
import ./table { Entry }
import ./volume { Extent, Volume }

const entry_size = 24
const page_entries = 42
const page_size = page_entries * entry_size + fields.checksum_size

pub type Index { pages: Extent, first_hashes: List<u64> }

// Adds the pages for some sorted entries to `out`, whose first byte will be written at `start`.
pub fn build(entries: [Entry], start: Size, edit out: List<u8>) -> Index {
  claim out.size + result.size_in_summary() == old out.size + stored_size(entries.size)

  pages_at = out.size
  var first_hashes = List<u64>()
  for page in 0..entries.size.ceil_div(page_entries) {
    invariant first_hashes.size == page
    invariant out.size
      == pages_at
        + entry_size * min(page * page_entries, entries.size)
        + fields.checksum_size * page

    first = page * page_entries
    first_hashes.push(entries[first].hash)
    put_page(entries[first..min(first + page_entries, entries.size)], start, edit out)
  }

  Index { pages: Extent { position: start + pages_at, size: out.size - pages_at }, first_hashes }
}

fn put_page(entries: [Entry], start: Size, edit out: List<u8>) {
  claim out.size == old out.size + entry_size * entries.size + fields.checksum_size

  page_at = out.size
  for at, entry in entries {
    invariant out.size == page_at + entry_size * at

    out.put_le64(entry.hash)
    entry.extent.put(edit out)
  }

  fields.put_checksum(edit out, position: start + page_at, from: page_at)
}

// The bytes that `build` and `put` write between them.
pub fn stored_size(entry_count: Size) -> Int {
  entry_size * entry_count + (fields.checksum_size + 8) * entry_count.ceil_div(page_entries) + 16
}

pub spec fn Index.size_in_summary(self) -> Int { 16 + 8 * @first_hashes.size }

pub fn Index.put(self, edit out: List<u8>) {
  claim out.size == old out.size + @size_in_summary()

  @pages.put(edit out)
  out.put_le64s(@first_hashes, hash => hash)
}

pub fn Index.read(edit reader: fields.Reader) -> Index fails Problem {
  pages = Extent.read(edit reader)
  first_hashes = reader.bytes(8 * pages.size.ceil_div(page_size)).load_le64s(hash => hash)
  Index { pages, first_hashes }
}

// Returns the first thing that `inspect` finds in a record with this hash.
pub fn Index.find<T: Owned>(
  self,
  volume: Volume,
  hash: u64,
  inspect: fn(Extent) -> T? fails Problem,
) -> T? fails Problem {
  // Entries with equal hashes can span pages, so this starts at the last page that could hold one,
  // and goes back for as long as a page begins with the hash.
  for page in reverse 0..@first_hashes.partition_point(first => first <= hash) {
    entries = @read_page(volume, page)
    for at in 0..entries.size / entry_size {
      if entries.load_le64(at * entry_size) != hash { continue }
      var reader = fields.Reader { rest: entries[at * entry_size + 8..] }
      if inspect(Extent.read(edit reader)) is some(found) { return found }
    }

    if @first_hashes[page] != hash { break }
  }

  none
}

fn Index.read_page(self, volume: Volume, page: Size) -> List<u8> fails Problem {
  start = page * page_size
  size = min(page_size, @pages.size - start)
  volume.read_checked(Extent { position: @pages.position + start, size })
}
