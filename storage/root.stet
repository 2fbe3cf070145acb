// The root says which part of the log is in use. Writing a new one is how any change other than an
// append takes effect.
//
// The disk begins with two slots, which roots take in turn, so a torn write leaves the last root
// whole. A slot has its root twice, since falling back on the older root after one damaged byte
// would silently forget requests. Each copy takes 512 bytes:
//
//         offset   field
//              0   "outcome1" (8)
//              8   the sequence (8)
//             16   the secret (16)
//             32   the retention, the slice and the reply room (8 each)
//             56   the capacity (8)
//             64   the head (8)
//             72   the newest summary's position and size (8 each)
//             88   the carried requests' position and size (8 each)
//            104   the horizon (8)
//            112   the number of eras (1)
//            113   1 if the root has `slice_ended`, or else 0 (1)
//            114   `slice_ended` (8), or else zeros (6)
//     122 or 120   each era's end and room (8 each), and then zeros
//            508   a CRC-32C of all that (4)

import crc
import ./eras as era_lists { Eras }
import ./fields
import ./problem { Problem }
import ./settings { Settings, put_settings, read_settings }
import ./volume { Extent }

const magic: [u8] = "outcome1"
pub const copy_size = 512
const checksum_offset = copy_size - fields.checksum_size
pub const slot_size = 2 * copy_size
pub const area_size = 2 * slot_size

// Earlier versions gave the number of eras eight bytes, of which only the first was ever used. A
// root with 24 eras has no space for both those and `slice_ended`, so the second byte became a
// flag, and the time starts right after it. A root with no time keeps the other six.
const unused_count_bytes = 6

pub type Secret = [u8; 16]
pub type Capacity = Size where it > 0

pub data Root {
  // Counts the roots that were written before this one.
  sequence: Size = 0,
  // Keys the store's hashes, so that no client can choose keys that collide, or forge a record.
  secret: Secret,
  settings: Settings,
  // The size of the ring that the log runs around.
  capacity: Capacity,
  // The position of the oldest byte that's still needed.
  head: Size = 0,
  // The summary of the generation that was sealed last.
  newest_summary: Extent = Extent { position: 0, size: 0 },
  // The requests that were unfinished when the current generation began. Its records follow them.
  carried: Extent = Extent { position: 0, size: 0 },
  // Every record starts before this position, so a search for one can stop there. It's 0 in an
  // early store's root, which doesn't say.
  horizon: Size,
  // It has none until the reply room is changed.
  eras: Eras = [],
  // The time of the call that ended the last generation. An earlier version's root doesn't say.
  slice_ended: Moment? = none,
}

// The reply room that the unfinished request with this serial was accepted with.
pub fn Root.room_of(self, serial: Size) -> Size {
  era_lists.room_of(@eras, serial) else @settings.reply_room
}

// Where the log ended when the reply room was last changed.
pub fn Root.changed_at(self) -> Size? { @eras.last()?.end }

pub fn Root.offset(self) -> Size { (@sequence % 2) * slot_size }

pub fn Root.slot_bytes(self) -> List<u8> {
  claim result.size == slot_size

  var out = List<u8>()
  out.reserve_exact(copy_size)
  out.extend(magic)
  fields.put_number(edit out, @sequence)
  out.extend(@secret)
  put_settings(edit out, @settings)
  fields.put_number(edit out, @capacity)
  fields.put_number(edit out, @head)
  @newest_summary.put(edit out)
  @carried.put(edit out)
  fields.put_number(edit out, @horizon)

  out.push(u8(@eras.size))
  out.push(u8(@slice_ended is not none))
  match @slice_ended {
    some(time) => fields.put_moment(edit out, time)
    none => out.grow_by(unused_count_bytes, 0)
  }

  era_lists.put(edit out, @eras)
  out.grow_to(checksum_offset, 0)
  out.put_le32(crc.crc32c(0, out))
  out + out
}

// Returns the latest root in these slots, or none if no root there is whole.
pub fn latest(slots: [u8]) -> Root? fails Problem {
  roots = whole_roots(slots)
  roots.max_by(root => root.sequence)
}

// True if the other slot still has an older root, which any newer one would have replaced. A copy
// of this one doesn't count, since mending puts that over a root that was lost.
pub fn Root.is_surely_last(self, slots: [u8]) -> Bool fails Problem {
  whole_roots(slots[slot_size - @offset()..][..slot_size]).any(other => other.sequence < @sequence)
}

fn whole_roots(slots: [u8]) -> List<Root> fails Problem {
  slots.chunks(copy_size).filter(is_whole).map(decode)
}

pub fn is_whole(bytes: [u8]) -> Bool {
  bytes.size == copy_size
    and bytes.starts_with(magic)
    and bytes.le32(checksum_offset) == crc.crc32c(0, bytes[..checksum_offset])
}

fn decode(bytes: [u8]) -> Root fails Problem {
  var reader = fields.Reader { rest: bytes }
  _ = reader.bytes(magic.size)
  var root = Root {
    sequence: reader.size(),
    secret: reader.array<16>(),
    settings: read_settings(edit reader),
    capacity: Capacity.of(reader.size()) else fail :damaged,
    head: reader.size(),
    newest_summary: Extent.read(edit reader),
    carried: Extent.read(edit reader),
    horizon: reader.size(),
  }

  [era_count, has_time] = reader.array<2>()
  if has_time == 1 {
    root.slice_ended = reader.moment()
  } else {
    _ = reader.bytes(unused_count_bytes)
  }

  root.eras = era_lists.read(edit reader, era_count)
  root
}
