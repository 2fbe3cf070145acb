// A sealed generation's index: its entries on the disk, in order of hash, in pages that each end
// with a checksum. Only each page's first hash stays in memory, so a search reads one page.

import ./fields
import ./journal { Outcome, lacks_key }
import ./problem { Problem }
import ./releases { Releases }
import ./table { Entry, is_sorted }
import ./volume { Extent, Volume, between, reads_from }

const entry_size = 24
const page_entries = 42
const page_size = page_entries * entry_size + fields.checksum_size

pub type Index { pub readonly pages: Extent, first_hashes: List<u64> }
  claim @first_hashes.is_sorted()

// True if the entry is in the log, on a page where a search for its hash looks.
pub spec fn Index.has(self, log: [u8], entry: Entry) -> Bool {
  any page in 0..@first_hashes.size { @spans(page, entry.hash) and @has_on(log, page, entry) }
}

spec fn Index.spans(self, page: Int, hash: u64) -> Bool {
  0 <= page < @first_hashes.size
    and @first_hashes[page] <= hash
    and (page + 1 == @first_hashes.size or hash <= @first_hashes[page + 1])
}

spec fn Index.has_on(self, log: [u8], page: Int, entry: Entry) -> Bool {
  end = min((page + 1) * page_size, @pages.size) - fields.checksum_size
  lists(between(log, @pages.position + page * page_size, @pages.position + end), entry)
}

spec fn lists(page: [u8], entry: Entry) -> Bool {
  opaque

  any at in 0..page.size / entry_size { is_at(page, at * entry_size, entry) }
}

spec fn is_at(bytes: [u8], offset: Int, entry: Entry) -> Bool {
  0 <= offset <= bytes.size - entry_size
    and bytes.load_le64(offset) == entry.hash
    and Int.wrap(bytes.load_le64(offset + 8)) == entry.extent.position
    and Int.wrap(bytes.load_le64(offset + 16)) == entry.extent.size
}

// Adds the pages for some sorted entries to `out`, whose first byte will be written at `start`.
pub fn build(entries: [Entry], start: Size, edit out: List<u8>) -> Index {
  proved require is_sorted(entries)
  claim out.size + result.size_in_summary() == old out.size + stored_size(entries.size)
  claim result.pages.is_within(start + old out.size, start + out.size)
  claim appears_at(out, old out, 0)
  claim every log: List<u8> {
    if appears_at(log, out, start) {
      every entry: Entry { result.has(log, entry) == entries.has(entry) }
    }
  }

  pages_at = out.size
  var first_hashes = List<u64>()
  for page in 0..entries.size.ceil_div(page_entries) {
    invariant first_hashes.size == page
    invariant out.size == pages_at + size_of_pages(entries, page)
    invariant every done in 0..page { first_hashes[done] == entries[done * page_entries].hash }
    invariant every done in 0..page { has_page(out, pages_at, entries, done) }

    first = page * page_entries
    first_hashes.push(entries[first].hash)
    spec before = out
    put_page(entries[first..min(first + page_entries, entries.size)], start, edit out)
    prove every done in 0..page { has_page(out, pages_at, entries, done) } by {
      page_is_kept(before, pages_at, entries, done, out, 0)
    }

    prove has_page(out, pages_at, entries, page)
  }

  index = Index {
    pages: Extent { position: start + pages_at, size: out.size - pages_at },
    first_hashes,
  }

  prove every log: List<u8> {
    if appears_at(log, out, start) {
      every entry: Entry { index.has(log, entry) == entries.has(entry) }
    }
  } by {
    prove every page in 0..index.first_hashes.size {
      has_page(log, start + pages_at, entries, page)
    } by {
      page_is_kept(out, pages_at, entries, page, log, start)
    }

    prove every entry: Entry { index.has(log, entry) == entries.has(entry) } by {
      has_its_entries(index, log, entries, entry)
    }
  }

  index
}

fn put_page(entries: [Entry], start: Size, edit out: List<u8>) {
  claim out.size == old out.size + entry_size * entries.size + fields.checksum_size
  claim appears_at(out, old out, 0)
  claim every entry: Entry {
    lists(out[old out.size..out.size - fields.checksum_size], entry) == entries.has(entry)
  }

  page_at = out.size
  for at, entry in entries {
    invariant out.size == page_at + entry_size * at and out[..page_at] == old out

    put_entry(entry, edit out)
  }

  spec page = out[page_at..]
  prove every at in 0..entries.size { is_at(page, at * entry_size, entries[at]) }
  fields.put_checksum(edit out, position: start + page_at, from: page_at)
}

fn put_entry(entry: Entry, edit out: List<u8>) {
  claim out.size == old out.size + entry_size and out[..old out.size] == old out
  claim is_at(out, old out.size, entry)

  out.put_le64(entry.hash)
  entry.extent.put(edit out)
}

// The bytes that `build` and `put` write between them.
pub fn stored_size(entry_count: Size) -> Int {
  entry_size * entry_count + (fields.checksum_size + 8) * entry_count.ceil_div(page_entries) + 16
}

pub spec fn Index.size_in_summary(self) -> Int { 16 + 8 * @first_hashes.size }

pub fn Index.put(self, edit out: List<u8>) {
  claim out.size == old out.size + @size_in_summary() and appears_at(out, old out, 0)

  @pages.put(edit out)
  out.put_le64s(@first_hashes, hash => hash)
}

pub fn Index.read(edit reader: fields.Reader) -> Index fails Problem {
  pages = Extent.read(edit reader)
  first_hashes = reader.bytes(8 * pages.size.ceil_div(page_size)).load_le64s(hash => hash)
  if not first_hashes.is_sorted() { fail :damaged }
  Index { pages, first_hashes }
}

// Looks for the key's outcome among the records with this hash.
pub fn Index.find_outcome(
  self,
  volume: Volume,
  hash: u64,
  key: [u8],
  releases: Releases,
) -> Outcome? fails Problem {
  claim every log: List<u8> {
    if succeeds and reads_from(log) {
      match result {
        some(found) => @has(log, found.entry)
          and found.is_for(log, hash, key)
          and found.record().counts(releases)
        none => every extent: Extent {
          if @has(log, Entry { hash, extent }) { lacks_key(log, extent, key, releases) }
        }
      }
    }
  }

  (first, end) = @pages_for(hash)
  for page in reverse first..end {
    invariant every log: List<u8> {
      if reads_from(log) {
        every done in page..end {
          every extent: Extent {
            if @has_on(log, done, Entry { hash, extent }) { lacks_key(log, extent, key, releases) }
          }
        }
      }
    }

    found = journal.find_outcome(volume, @extents_with(volume, page, hash), hash, key, releases)
    prove @spans(page, hash)
    if found is not none { return found }
  }

  none
}

// Reads every page, and returns all that a search could find.
pub fn Index.entries(self, volume: Volume) -> List<Entry> fails Problem {
  claim every log: List<u8> {
    if succeeds and reads_from(log) {
      every entry: Entry { result.has(entry) == @has(log, entry) }
    }
  }

  var entries = List<Entry>()
  for page in 0..@first_hashes.size {
    invariant every log: List<u8> {
      if reads_from(log) {
        every entry: Entry {
          entries.has(entry)
            == any done in 0..page { @spans(done, entry.hash) and @has_on(log, done, entry) }
        }
      }
    }

    entries.extend(@entries_on(volume, page))
  }

  entries
}

fn Index.entries_on(self, volume: Volume, page: Size) -> List<Entry> fails Problem {
  claim if succeeds {
    every entry in result { @spans(page, entry.hash) }
  }

  claim every log: List<u8> {
    if succeeds and reads_from(log) {
      every entry: Entry { result.has(entry) == @has_on(log, page, entry) }
    }
  }

  entries = decode_page(volume.read_checked(@place_of(page)))
  for entry in entries {
    (first, end) = @pages_for(entry.hash)
    if not (first <= page < end) { fail :damaged }
  }

  entries
}

fn decode_page(page: [u8]) -> List<Entry> fails Problem {
  claim if succeeds {
    every entry: Entry { result.has(entry) == lists(page, entry) }
  }

  var entries = List<Entry>()
  for at in 0..page.size / entry_size {
    var reader = fields.Reader { rest: page[at * entry_size..] }
    entries.push(Entry { hash: reader.u64(), extent: Extent.read(edit reader) })
  }

  entries
}

fn Index.place_of(self, page: Size) -> Extent {
  start = page * page_size
  Extent { position: @pages.position + start, size: min(page_size, @pages.size - start) }
}

// Returns the first page that could hold this hash, and the one after the last. There's usually one
// such page, but entries with equal hashes can span several.
fn Index.pages_for(self, hash: u64) -> (Size, Size) {
  claim every page: Int { @spans(page, hash) == (result.0 <= page < result.1) }

  end = @first_hashes.partition_point(first => first <= hash)
  (@first_hashes[..end].find_last_where(first => first < hash) else 0, end)
}

// Reads a page, and returns the place of each record on it whose key has this hash.
fn Index.extents_with(self, volume: Volume, page: Size, hash: u64) -> List<Extent> fails Problem {
  claim every log: List<u8> {
    if succeeds and reads_from(log) {
      every extent: Extent {
        result.has(extent) == @has_on(log, page, Entry { hash, extent })
      }
    }
  }

  search_page(volume.read_checked(@place_of(page)), hash)
}

fn search_page(page: [u8], hash: u64) -> List<Extent> fails Problem {
  claim if succeeds {
    every extent: Extent { result.has(extent) == lists(page, Entry { hash, extent }) }
  }

  var extents = List<Extent>()
  for at in 0..page.size / entry_size {
    if page.load_le64(at * entry_size) != hash { continue }
    var reader = fields.Reader { rest: page[at * entry_size + 8..] }
    extents.push(Extent.read(edit reader))
  }

  extents
}

// ## Why an index has just the entries that it was built from

spec fn size_of_pages(entries: [Entry], pages: Int) -> Int {
  entry_size * min(pages * page_entries, entries.size) + fields.checksum_size * pages
}

// True if this page of an index at `bytes[at]` lists its share of the entries.
spec fn has_page(bytes: [u8], at: Int, entries: [Entry], page: Int) -> Bool {
  opaque

  first = page * page_entries
  from = at + page * page_size
  to = at + size_of_pages(entries, page + 1) - fields.checksum_size
  0 <= first < entries.size and 0 <= from <= to <= bytes.size and every entry: Entry {
    lists(bytes[from..to], entry)
      == entries[first..min(first + page_entries, entries.size)].has(entry)
  }
}

proof fn page_is_kept(bytes: [u8], at: Int, entries: [Entry], page: Int, whole: [u8], start: Int) {
  require has_page(bytes, at, entries, page), appears_at(whole, bytes, start)
  claim has_page(whole, start + at, entries, page)
}

proof fn has_its_entries(index: Index, log: [u8], entries: [Entry], entry: Entry) {
  spec pages = index.first_hashes.size

  require is_sorted(entries), pages == entries.size.ceil_div(page_entries)
  require index.pages.size == size_of_pages(entries, pages)
  require every page in 0..pages {
    index.first_hashes[page] == entries[page * page_entries].hash
  }

  require every page in 0..pages { has_page(log, index.pages.position, entries, page) }

  claim index.has(log, entry) == entries.has(entry)

  prove every page in 0..pages {
    first = page * page_entries
    index.has_on(log, page, entry)
      == entries[first..min(first + page_entries, entries.size)].has(entry)
  }

  // The entries are sorted, so a search for an entry's hash looks at the page that it's on.
  if entries.find(entry) is some(at) { prove index.spans(at / page_entries, entry.hash) }
}
