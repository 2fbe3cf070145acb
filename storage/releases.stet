// A generation's releases that nobody has taken up. A release is indexed as a reply is, but an
// index can't be changed, so its record only counts while it's also here.
//
// A summary lists them, and then the serials of earlier generations' releases that were taken up
// during its own. Those are older, so they never outlast the list that cancels them.

import sorted { SortedMap }
import ./fields
import ./problem { Problem }

// The serial is the position where the release was first written, which a move doesn't change.
pub data Stamp { time: Moment, serial: Size }

pub const stamp_size = 16

pub fn Stamp.put(self, edit out: List<u8>) {
  fields.put_moment(edit out, @time)
  fields.put_number(edit out, @serial)
}

pub fn Stamp.read(edit reader: fields.Reader) -> Stamp fails Problem {
  Stamp { time: reader.moment(), serial: reader.size() }
}

pub type Releases { by_time: SortedMap<(Moment, Size), ()> }
  claim @by_time.is_valid()

pub fn Releases.new() -> Releases {
  claim result.size() == 0 and every stamp: Stamp { not result.has(stamp) }

  Releases { by_time: SortedMap.new() }
}

pub fn Releases.size(self) -> Size { @by_time.size }

pub fn Releases.has(self, stamp: Stamp) -> Bool { @by_time.has((stamp.time, stamp.serial)) }

pub fn Releases.add(edit self, stamp: Stamp) {
  claim @size() <= (old self).size() + 1
  claim every other: Stamp { @has(other) == (other == stamp or (old self).has(other)) }

  _ = @by_time.put((stamp.time, stamp.serial), ())
}

pub fn Releases.remove(edit self, stamp: Stamp) {
  claim @size() <= (old self).size()
  claim every other: Stamp { @has(other) == (other != stamp and (old self).has(other)) }

  _ = @by_time.remove((stamp.time, stamp.serial))
}

// Returns the latest of their times and this one.
pub fn Releases.latest(self, time: Moment) -> Moment {
  claim time <= result and every stamp: Stamp {
    if @has(stamp) { stamp.time <= result }
  }

  claim result == time or any stamp: Stamp { @has(stamp) and stamp.time == result }

  (last, serial) = @by_time.last()?.key else return time
  prove @has(Stamp { time: last, serial })
  max(last, time)
}

// The bytes that `put` writes.
pub fn stored_size(releases: Size, taken_up: Size) -> Int {
  8 + stamp_size * releases + 8 * taken_up
}

pub fn Releases.put(self, taken_up: [Size], edit out: List<u8>) {
  claim out.size == old out.size + stored_size(@size(), taken_up.size)
  claim appears_at(out, old out, 0)

  fields.put_number(edit out, @size())
  for (time, serial) in @by_time.keys() { Stamp { time, serial }.put(edit out) }
  for serial in taken_up { fields.put_number(edit out, serial) }
}

// Reads the rest of a summary. `taken_up` has the serials from all later generations, and gains
// this one's.
pub fn Releases.read(edit reader: fields.Reader, edit taken_up: Set<Size>) -> Releases
    fails Problem {
  var releases = Releases.new()
  if reader.rest.is_empty() { return releases }
  for _ in 0..reader.size() {
    stamp = Stamp.read(edit reader)
    if not taken_up.has(stamp.serial) { releases.add(stamp) }
  }

  while not reader.rest.is_empty() {
    decreases reader.rest.size

    taken_up.add(reader.size())
  }

  releases
}
