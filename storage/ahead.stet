// The log is freed from its head, so a generation that's stamped later than now would keep all that
// follow it. When one of those has expired, its outcomes are moved to the tail, as a new generation
// with the same times.

import ./filter { Probe }
import ./generation { Current, Sealed, long_ago }
import ./journal { Outcome, Record }
import ./problem { Problem }
import ./settings { Settings, has_expired }
import ./table { Entry }
import ./volume { Extent, Volume, reads_from }

pub spec fn lists(owed: [Outcome], hash: u64, record: Record) -> Bool {
  any one in owed { one.entry.hash == hash and one.record() == record }
}

// True if these are the generation's outcomes, less those from before the cutoff.
pub spec fn are_owed_by(owed: [Outcome], sealed: Sealed, log: [u8], cutoff: Int) -> Bool {
  every hash: u64 {
    every record: Record {
      lists(owed, hash, record)
        == (sealed.holds(log, hash, record) and record.time.micros() >= cutoff)
    }
  }
}

// What it takes to move the generation with this summary. It's kept while the move has to wait, so
// that the generation isn't read again on each call.
pub data Move {
  summary: Extent,
  // The most that the copies, their index and their summary can take, or none if they can't be
  // made.
  size: Size?,
  // The latest outcome whose time has come, which holds up others as any outcome does, or else the
  // earliest. Only a move whose time is ahead is made. Once it expires, there's less to move.
  time: Moment,
}

pub fn Move.new(oldest: Sealed, owed: [Outcome], settings: Settings, now: Moment) -> Move {
  claim result.size is some(room) and room >= most_written(owed, settings)

  copies = owed.sum(one => one.record().size())
  size = copies + most_to_seal(owed, settings)
  times = owed.map(one => one.time)
  time = times.filter(stamp => stamp <= now).max() else times.min()
  Move { summary: oldest.summary, size, time: time else panic("the latest outcome is ahead") }
}

pub spec fn most_written(owed: [Outcome], settings: Settings) -> Int {
  owed.sum(one => one.record().size()) + most_to_seal(owed, settings)
}

fn most_to_seal(owed: [Outcome], settings: Settings) -> Int {
  releases = owed.count(one => one.release_serial is not none)
  generation.least_to_seal(settings, owed.size)
    + max(generation.moment_size, generation.lists_size(releases, 0))
}

// A damaged generation stays where it is, since dropping it could make a request new. It's read
// again after a period.
pub fn Move.of_damaged(oldest: Sealed, now: Moment) -> Move {
  Move { summary: oldest.summary, size: none, time: now }
}

// Finds the first generation whose expired records may be kept only by outcomes that are stamped
// later than now, and returns where it ends.
pub fn find_held_up(sealed: [Sealed], settings: Settings, now: Moment) -> Size? {
  claim if result is not none { sealed.first() is some(oldest) and oldest.latest() > now }

  if sealed.is_empty() or sealed[0].latest() <= now { return none }
  for one in sealed {
    // One that owes nothing holds up no other, and waits out its period before it causes a move.
    if long_ago < one.latest() <= now {
      return if has_expired(settings, one.latest(), now) { one.summary.end() } else { none }
    }

    if has_expired(settings, one.reclaim_time, now) { return one.summary.end() }
  }

  none
}

// Reads each of a generation's outcomes that hasn't expired or been taken up.
pub fn read_owed(sealed: Sealed, volume: Volume, now: Moment) -> List<Outcome> fails Problem {
  claim never fails :full
  claim every log: List<u8> {
    if succeeds and reads_from(log) {
      are_owed_by(result, sealed, log, now.micros() - volume.root.settings.retention.micros())
    }
  }

  // In the index's order the reads would be scattered, and the copies would pile up in their table.
  var entries = sealed.index.entries(volume), owed = List<Outcome>()
  entries.sort_by_int(entry => entry.extent.position)
  spec cutoff = now.micros() - volume.root.settings.retention.micros()
  for at, entry in entries {
    invariant every log: List<u8> {
      if reads_from(log) {
        every one in owed {
          sealed.holds(log, one.entry.hash, one.record()) and one.time.micros() >= cutoff
        }
      }
    }

    invariant every log: List<u8> {
      if reads_from(log) {
        every done in entries[..at] {
          every record: Record {
            if record.is_at(log, done.extent)
                and record.counts(sealed.releases)
                and record.time.micros() >= cutoff {
              lists(owed, done.hash, record)
            }
          }
        }
      }
    }

    if not sealed.filter.may_have(Probe.new(entry.hash)) { fail :damaged }
    outcome = journal.read_outcome(volume, entry)
    if outcome.record().counts(sealed.releases)
        and not has_expired(volume.root.settings, outcome.time, now) {
      owed.push(outcome)
    }
  }

  owed
}

// Puts the outcomes in `out` as a sealed generation. It has to be appended at the volume's tail.
pub fn put_moved(
  owed: [Outcome],
  volume: Volume,
  previous: Extent,
  now: Moment,
  edit out: List<u8>,
) -> Sealed {
  claim out.size <= old out.size + most_written(owed, volume.root.settings)
  claim result.end() == volume.tail + out.size and appears_at(out, old out, 0)

  // Moving loses no outcome, invents none, and changes neither its bytes nor its time.
  claim every log: List<u8> {
    if appears_at(log, out, volume.tail) {
      result.is_bounded(log, volume.tail + old out.size) and every hash: u64 {
        every record: Record { result.holds(log, hash, record) == lists(owed, hash, record) }
      }
    }
  }

  copies = put_copies(owed, volume, edit out)
  copies.seal(volume, previous, now, edit out)
}

fn put_copies(owed: [Outcome], volume: Volume, edit out: List<u8>) -> Current {
  claim out.size == old out.size + owed.sum(one => one.record().size())
    and appears_at(out, old out, 0)
  claim result.outcomes.size == owed.size
  claim result.releases.size() <= owed.count(one => one.release_serial is not none)
  claim result.taken_up.is_empty()
  claim every log: List<u8> {
    if appears_at(log, out, volume.tail) {
      result.is_bounded(log, volume.tail + old out.size, volume.tail + out.size)
        and every hash: u64 {
          every record: Record { result.holds(log, hash, record) == lists(owed, hash, record) }
        }
    }
  }

  var copies = Current.new()
  for at, one in owed {
    invariant every log: List<u8> {
      if appears_at(log, out, volume.tail) {
        every entry: Entry {
          if copies.outcomes.has(entry) {
            any done in owed[..at] {
              done.entry.hash == entry.hash and done.record().is_at(log, entry.extent)
            }
          }
        }
      }
    }

    // That says that no copy is invented, and this that none is lost.
    invariant every log: List<u8> {
      if appears_at(log, out, volume.tail) {
        every done in owed[..at] { copies.holds(log, done.entry.hash, done.record()) }
      }
    }

    extent = journal.put_copy(one.record(), volume, edit out)
    copies.add(Entry { hash: one.entry.hash, extent }, one.record())
  }

  copies
}
