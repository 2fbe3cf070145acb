// The log is freed from its head, so a generation that's stamped later than now would keep all that
// follow it. When one of those has expired, its replies are moved to the tail, as a new generation
// with the same times.

import ./filter { Probe }
import ./generation { Current, Sealed }
import ./journal { StoredReply }
import ./problem { Problem }
import ./settings { Settings, has_expired }
import ./table { Entry }
import ./volume { Extent, Volume }

// A reply that has to be moved, and its key's hash.
pub data Owed { hash: u64, reply: StoredReply }

// What it takes to move the generation with this summary. It's kept while the move has to wait, so
// that the generation isn't read again on each call.
pub data Move {
  summary: Extent,
  // The most that the copies, their index and their summary can take, or none if they can't be
  // made.
  size: Size?,
  // The latest reply whose time has come, which holds up others as any reply does, or else the
  // earliest. Only a move whose time is ahead is made. Once it expires, there's less to move.
  time: Moment,
}

pub fn Move.new(oldest: Sealed, owed: [Owed], settings: Settings, now: Moment) -> Move {
  copies = owed.sum(one => one.reply.record().size())
  size = copies + generation.seal_size(settings, owed.size) + generation.moment_size
  times = owed.map(one => one.reply.time)
  time = times.filter(stamp => stamp <= now).max() else times.min()
  Move { summary: oldest.summary, size, time: time else panic("the latest reply is ahead") }
}

// A damaged generation stays where it is, since dropping it could make a request new. It's read
// again after a period.
pub fn Move.of_damaged(oldest: Sealed, now: Moment) -> Move {
  Move { summary: oldest.summary, size: none, time: now }
}

// True if an expired reply may be kept only by others that are stamped later than now.
pub fn holds_up_expiry(sealed: [Sealed], settings: Settings, now: Moment) -> Bool {
  for at, one in sealed {
    if one.latest <= now { return at > 0 and has_expired(settings, one.latest, now) }
    if has_expired(settings, one.earliest, now) { return true }
  }

  false
}

// Reads each of a generation's replies that hasn't expired.
pub fn read_owed(sealed: Sealed, volume: Volume, now: Moment) -> List<Owed> fails Problem {
  // In the index's order the reads would be scattered, and the copies would pile up in their table.
  var entries = sealed.index.entries(volume), owed = List<Owed>()
  entries.sort_by_int(entry => entry.extent.position)
  for entry in entries {
    if not sealed.filter.may_have(Probe.new(entry.hash)) { fail :damaged }
    reply = journal.read_reply(volume, entry.extent)
    if not has_expired(volume.root.settings, reply.time, now) {
      owed.push(Owed { hash: entry.hash, reply })
    }
  }

  owed
}

// Puts copies of the replies in `out`, which has to be appended at the volume's tail.
pub fn put_copies(owed: [Owed], volume: Volume, edit out: List<u8>) -> Current {
  var copies = Current.new()
  for one in owed {
    extent = journal.put_copy(one.reply.record(), volume, edit out)
    copies.add(Entry { hash: one.hash, extent }, one.reply.time)
  }

  copies
}
