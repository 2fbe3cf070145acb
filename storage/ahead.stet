// The log is freed from its head, so a generation that's stamped later than now would keep all that
// follow it. When one of those has expired, its replies are moved to the tail, as a new generation
// with the same times.

import ./filter { Probe }
import ./generation { Current, Sealed }
import ./journal { StoredReply }
import ./problem { Problem }
import ./settings { Settings, has_expired }
import ./table { Entry }
import ./volume { Extent, Volume }

// A reply that has to be moved, and its key's hash.
pub data Owed { hash: u64, reply: StoredReply }

// What it takes to move the generation with this summary. It's kept while the move has to wait, so
// that the generation isn't read again on each call.
pub data Move { summary: Extent, size: Size }

pub fn Move.new(oldest: Sealed, owed: [Owed], settings: Settings) -> Move {
  size = owed.sum(one => one.reply.record().size()) + generation.seal_size(settings, owed.size)
  Move { summary: oldest.summary, size }
}

// True if an expired generation is kept only by others that are stamped later than now.
pub fn holds_up_expiry(sealed: [Sealed], settings: Settings, now: Moment) -> Bool {
  at = sealed.find_where(one => one.latest <= now) else return false
  at > 0 and has_expired(settings, sealed[at].latest, now)
}

// Reads each of a generation's replies that hasn't expired.
pub fn read_owed(sealed: Sealed, volume: Volume, now: Moment) -> List<Owed> fails Problem {
  var owed = List<Owed>()
  for entry in sealed.index.entries(volume) {
    if not sealed.filter.may_have(Probe.new(entry.hash)) { fail :damaged }
    reply = journal.read_reply(volume, entry.extent)
    if not has_expired(volume.root.settings, reply.time, now) {
      owed.push(Owed { hash: entry.hash, reply })
    }
  }

  owed
}

// Puts copies of the replies in `out`, which has to be appended at the volume's tail.
pub fn put_copies(owed: [Owed], volume: Volume, edit out: List<u8>) -> Current {
  var copies = Current.new()
  for one in owed {
    extent = journal.put_copy(one.reply.record(), volume, edit out)
    copies.add(Entry { hash: one.hash, extent }, one.reply.time)
  }

  copies
}
