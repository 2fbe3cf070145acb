// A generation holds the outcomes, which are replies and releases, that were recorded in one slice
// of time. On the disk it's
//
//     the requests that were unfinished when it began | its records | index pages | a summary
//
// The last two are written when it's sealed. A generation that has been moved has copies in place
// of its records. A summary is
//
//     the place of the summary before it (16), the time of the latest reply (8),
//     the index's place and first hashes, the filter,
//     `reclaim_time` (8), the lists of releases, a checksum (4)
//
// `Current.summary_end` says when it leaves out the lists, or both them and `reclaim_time`.

import ./fields
import ./filter as filters { Filter, Probe }
import ./index as indexes { Index }
import ./journal { Record }
import ./problem { Problem }
import ./releases as release_lists { Releases, Stamp }
import ./root { Root }
import ./settings { Settings, has_expired }
import ./table { Entry, Table }
import ./volume { Extent, Volume, extent_size }

pub const moment_size = 8

// Stands for the latest reply of a generation that has none. No reply expires sooner.
pub const long_ago = Moment.epoch() - Duration.from_seconds(1 << 40)

// The times of a generation's records, apart from new requests'. The first isn't always the
// earliest, since a clock can go back. `setback` is the furthest that it went back from one of them
// to a later one.
pub data Span { first: Moment, earliest: Moment, latest: Moment, setback: Duration = 0s }

// The generation that's taking records.
pub type Current {
  pub readonly outcomes: Table,
  pub readonly span: Span? = none,
  pub readonly latest_reply: Moment = long_ago,
  pub readonly releases: Releases,
  // The serials of the sealed generations' releases that were taken up during this one.
  pub readonly taken_up: List<Size> = [],
}
  claim if @span is none { @outcomes.size == 0 and not @has_lists() }

pub type Sealed {
  pub readonly summary: Extent,
  pub readonly latest_reply: Moment,
  pub readonly releases: Releases,
  // Once this time has expired, there's room to get back from the generation.
  pub readonly reclaim_time: Moment,
  pub readonly filter: Filter,
  pub readonly index: Index,
}

// The time of the latest outcome that counts.
pub fn Current.latest(self) -> Moment { @releases.latest(@latest_reply) }
pub fn Sealed.latest(self) -> Moment { @releases.latest(@latest_reply) }

pub spec fn Sealed.end(self) -> Int { @summary.position + @summary.size }

// True if a search finds the entry: the filter lets it through, and the index has it.
pub spec fn Sealed.has(self, log: [u8], entry: Entry) -> Bool {
  opaque

  @filter.may_have(Probe.new(entry.hash)) and @index.has(log, entry)
}

// True if a search for the hash is led to the record, and it counts.
pub spec fn Sealed.holds(self, log: [u8], hash: u64, record: Record) -> Bool {
  record.counts(@releases) and any extent: Extent {
    @has(log, Entry { hash, extent }) and record.is_at(log, extent)
  }
}

pub spec fn Current.holds(self, log: [u8], hash: u64, record: Record) -> Bool {
  record.counts(@releases) and any extent: Extent {
    @outcomes.has(Entry { hash, extent }) and record.is_at(log, extent)
  }
}

// What dropping relies on: the generation's records, index and summary all lie between `start` and
// its end, and none of its replies is later than `latest_reply`.
pub spec fn Sealed.is_bounded(self, log: [u8], start: Int) -> Bool {
  @index.pages.is_within(start, @summary.position) and every entry: Entry {
    if @has(log, entry) {
      entry.extent.is_within(start, @summary.position)
        and is_no_later(log, entry.extent, @latest_reply)
    }
  }
}

pub spec fn Current.is_bounded(self, log: [u8], start: Int, end: Int) -> Bool {
  every entry: Entry {
    if @outcomes.has(entry) {
      entry.extent.is_within(start, end) and is_no_later(log, entry.extent, @latest_reply)
    }
  }
}

// True if no release that it has, even one that doesn't count, has a serial from `end` on.
pub spec fn Current.has_serials_before(self, log: [u8], end: Int) -> Bool {
  every entry: Entry {
    every record: Record {
      if @outcomes.has(entry)
          and record.is_at(log, entry.extent)
          and record.kind is :release(serial) {
        serial < end
      }
    }
  }
}

spec fn is_no_later(log: [u8], extent: Extent, time: Moment) -> Bool {
  every record: Record {
    if record.is_at(log, extent) { record.kind is :release(_) or record.time <= time }
  }
}

pub fn Current.new() -> Current { Current { outcomes: Table.new(), releases: Releases.new() } }

pub fn Current.add(edit self, entry: Entry, record: Record) {
  claim @outcomes.size == (old @outcomes).size + 1 and @taken_up == old @taken_up
  claim every other: Entry {
    @outcomes.has(other) == (other == entry or (old @outcomes).has(other))
  }

  claim @releases.size() <= (old @releases).size() + if record.kind is :release(_) { 1 } else { 0 }
  claim every stamp: Stamp {
    @releases.has(stamp)
      == ((old @releases).has(stamp)
        or (record.time == stamp.time and record.kind == :release(stamp.serial)))
  }

  claim @latest_reply >= old @latest_reply
    and (record.kind is :release(_) or @latest_reply >= record.time)

  @mark(record.time)
  @outcomes.add(entry)
  if record.kind is :release(serial) {
    @releases.add(Stamp { time: record.time, serial })
  } else {
    @latest_reply = max(@latest_reply, record.time)
  }
}

// If the release is this generation's, its entry goes too, or a key that's released over and over
// would slow every search.
pub fn Current.take_up(edit self, stamp: Stamp, entry: Entry, now: Moment) {
  @mark(now)
  if @releases.has(stamp) {
    @releases.remove(stamp)
    @outcomes.remove(entry)
  } else {
    @taken_up.push(stamp.serial)
  }
}

pub fn Sealed.take_up(edit self, stamp: Stamp) { @releases.remove(stamp) }

// Counts a record toward the slice, so that the generation ends and its room is used again.
pub fn Current.mark(edit self, time: Moment) {
  span = @span else Span { first: time, earliest: time, latest: time }
  @span = Span {
    first: span.first,
    earliest: min(span.earliest, time),
    latest: max(span.latest, time),
    setback: max(span.setback, span.latest - time),
  }
}

// True if the clock has gone back by more than a period, and one of these outcomes can expire while
// another is still ahead. That takes a seal that was put off, or a slice as long as the period.
fn Current.is_mixed(self, settings: Settings, now: Moment) -> Bool {
  @span is some(span)
    and span.latest - span.earliest > settings.retention
    and max(span.setback, span.latest - now) > settings.retention
}

// It's usually the latest record's time. It's the earliest one's if the generation has no outcome
// that counts, or if some of its outcomes can expire while others are ahead.
fn Current.reclaim_time(self, settings: Settings, now: Moment) -> Moment {
  span = @span else panic("only a generation with a slice is sealed")
  if @is_mixed(settings, now) or @latest() == long_ago { span.earliest } else { span.latest }
}

// A clock that has gone back by a slice and by more than a period ends it too, or the generation
// might never be sealed. Times that are less out of order than that mustn't, or each call could.
pub fn Current.is_slice_over(self, root: Root, now: Moment) -> Bool {
  span = @span else return false
  start = slice_start(span, root)
  setback = max(span.setback, max(start, span.latest) - now)
  now - start >= root.settings.slice
    or (span.first - now >= root.settings.slice and setback > root.settings.retention)
}

// A slice starts at its first record's time, but not before the last one ended, or the next call
// that's ahead of that record would end it. An end that's over a period later is a wrong clock's.
fn slice_start(span: Span, root: Root) -> Moment {
  ended = root.slice_ended else return span.first
  if ended - span.first > root.settings.retention { span.first } else { max(span.first, ended) }
}

pub fn Current.has_expired(self, settings: Settings, now: Moment) -> Bool {
  @span is not none and has_expired(settings, @latest(), now)
}

// Puts the index pages and the summary in `out`, which has to be appended at the volume's tail.
pub fn Current.seal(
  self,
  volume: Volume,
  previous: Extent,
  now: Moment,
  edit out: List<u8>,
) -> Sealed {
  claim out.size == old out.size + @seal_size(volume.root.settings, now)
  claim result.end() == volume.tail + out.size and appears_at(out, old out, 0)
  claim result.index.pages.is_within(volume.tail + old out.size, result.summary.position)

  // Sealing loses no outcome, invents none, and keeps the latest time.
  claim result.latest_reply == @latest_reply and identical(result.releases, @releases)
  claim every log: List<u8> {
    if appears_at(log, out, volume.tail) {
      every entry: Entry { result.has(log, entry) == @outcomes.has(entry) }
    }
  }

  entries = @outcomes.sorted_entries()
  var filter = Filter.new(filter_bits(volume.root.settings, entries.size))
  for at, entry in entries {
    invariant every done in entries[..at] { filter.may_have(Probe.new(done.hash)) }

    filter.add(Probe.new(entry.hash))
  }

  index = indexes.build(entries, volume.tail, edit out)

  summary_at = out.size
  position = volume.tail + summary_at
  previous.put(edit out)
  fields.put_moment(edit out, @latest_reply)
  index.put(edit out)
  filter.put(edit out)
  reclaim_time = @reclaim_time(volume.root.settings, now)
  match @summary_end(volume.root.settings, now) {
    :filter => {}
    :reclaim_time => fields.put_moment(edit out, reclaim_time)
    :lists => {
      fields.put_moment(edit out, reclaim_time)
      @releases.put(@taken_up, edit out)
    }
  }

  fields.put_checksum(edit out, position, from: summary_at)

  summary = Extent { position, size: out.size - summary_at }
  Sealed { summary, latest_reply: @latest_reply, releases: @releases, reclaim_time, filter, index }
}

// The bytes that it takes to seal this generation, if there's anything to seal.
pub fn Current.seal_size(self, settings: Settings, now: Moment) -> Int {
  if @span is none { return 0 }
  least_to_seal(settings, @outcomes.size) + match @summary_end(settings, now) {
    :filter => 0
    :reclaim_time => moment_size
    :lists => lists_size(@releases.size(), @taken_up.size)
  }
}

// The last field of a summary, before its checksum.
type SummaryEnd = filter | reclaim_time | lists

// A reader takes missing lists to be empty, and a missing `reclaim_time` to be the latest reply's
// time, so a summary stops as soon as that's right.
fn Current.summary_end(self, settings: Settings, now: Moment) -> SummaryEnd {
  if @has_lists() { return :lists }
  if @reclaim_time(settings, now) == @latest_reply { :filter } else { :reclaim_time }
}

fn Current.has_lists(self) -> Bool { @releases.size() + @taken_up.size > 0 }

// The bytes that a summary's lists add to it, along with the `reclaim_time` before them.
pub fn lists_size(releases: Size, taken_up: Size) -> Int {
  if releases + taken_up == 0 {
    0
  } else {
    moment_size + release_lists.stored_size(releases, taken_up)
  }
}

// The bytes that `seal` writes for this many outcomes, if the summary ends with its filter.
pub fn least_to_seal(settings: Settings, count: Size) -> Int {
  indexes.stored_size(count)
    + filters.stored_size(filter_bits(settings, count))
    + extent_size
    + moment_size
    + fields.checksum_size
}

// Counts the oldest generations whose every outcome has expired. The log is freed from its head, so
// one that hasn't expired keeps all that follow it.
pub fn count_expired(sealed: [Sealed], settings: Settings, now: Moment) -> Size {
  sealed.find_where(generation => not has_expired(settings, generation.latest(), now))
    else sealed.size
}

// Reads the summary of each generation that hasn't been dropped, and returns the oldest first.
pub fn read_sealed(volume: Volume, current: Current) -> List<Sealed> fails Problem {
  var sealed = List<Sealed>(), summary = volume.root.newest_summary
  var taken_up = Set.of(current.taken_up)
  while summary.end() > volume.root.head {
    decreases summary.end()

    bytes = volume.read_checked(summary)
    var reader = fields.Reader { rest: bytes }
    previous = Extent.read(edit reader)
    if previous.end() > summary.position { fail :damaged }
    latest_reply = reader.moment()
    index = Index.read(edit reader)
    filter = Filter.read(edit reader)
    reclaim_time = if reader.rest.is_empty() { latest_reply } else { reader.moment() }
    releases = Releases.read(edit reader, edit taken_up)
    sealed.push(Sealed { summary, latest_reply, releases, reclaim_time, index, filter })
    summary = previous
  }

  sealed.reverse()
  sealed
}

// A new key is tested against every generation's filter, so the more generations are kept, the more
// bits each key gets. With 25 of them it gets 18.
fn filter_bits(settings: Settings, key_count: Size) -> Int {
  generations = u64(settings.retention / settings.slice) + 1
  key_count * (8 + 2 * generations.bit_width())
}
