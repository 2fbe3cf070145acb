// The records of what becomes of each request, and how they're found again after a crash.
//
//     header    the position's low half (4), the payload's hash (4), its size (8), a tag (8)
//     payload   the kind (1), the time (8), the fingerprint (32), the key's size (8), the key,
//               and what the kind holds
//
// The tag is a keyed hash of the position and the rest of the header. So neither a record from the
// ring's last lap, nor one that a client spelled out inside its key, can pass for a real one.
//
// An outcome that has been moved is a copy, which is hashed with another secret. Only an index
// leads to it. A replay mustn't see it, or a move that a crash interrupted would look like damage.

import crc
import siphash
import ../device { Device }
import ./fields
import ./problem { Problem }
import ./releases { Releases, Stamp, stamp_size }
import ./root { Secret }
import ./table { Entry }
import ./volume { Extent, Volume, between, reads_from, runs_on, window_size }

pub const header_size = 24
const tag_offset = 16
const intention_kind: u8 = 1
const reply_kind: u8 = 2
const note_kind: u8 = 3
const release_kind: u8 = 4
const again_kind: u8 = 5

// The bytes that a record takes beside its key and what its kind holds.
pub const overhead = header_size + 1 + 8 + 32 + 8
const release_overhead = overhead + 8

// The SHA-256 of a request's body.
pub type Fingerprint = [u8; 32]

pub type Kind =
  | intention
  // Its record says all that's needed to answer a retry, since its intention may be in a generation
  // that expires sooner.
  | reply([u8])
  | note([u8])
  // It holds the serial of its stamp.
  | release(Size)
  // An intention that takes up a release. It's one record, so that no crash can part the two.
  | again(Stamp)

pub data Record { key: [u8], fingerprint: Fingerprint, time: Moment, kind: Kind }

// A release that has been taken up counts for nothing. These are its own generation's releases.
pub fn Record.counts(self, releases: Releases) -> Bool {
  if @kind is :release(serial) { releases.has(Stamp { time: @time, serial }) } else { true }
}

// Returns where a release's record is, unless it has been moved.
pub fn first_extent(stamp: Stamp, key: [u8]) -> Extent {
  Extent { position: stamp.serial, size: release_overhead + key.size }
}

// A reply or a release that was read back, and the entry that led to it. It keeps the bytes that
// were read, so that its key and its reply needn't be copied out of them.
pub type Outcome {
  pub readonly entry: Entry,
  pub readonly fingerprint: Fingerprint,
  pub readonly time: Moment,
  // It's a reply if it has none.
  pub readonly release_serial: Size?,
  bytes: List<u8>,
  key_end: Size,
} where overhead <= key_end <= bytes.size

pub fn Outcome.key(self) -> [u8] { @bytes[overhead..@key_end] }

pub fn Outcome.reply(self) -> [u8] { @bytes[@key_end..] }

pub fn Outcome.record(self) -> Record {
  kind: Kind = if @release_serial is some(serial) { :release(serial) } else { :reply(@reply()) }
  Record { key: @key(), fingerprint: @fingerprint, time: @time, kind }
}

pub fn Record.size(self) -> Int {
  @key.size + match @kind {
    :intention => overhead
    :reply(bytes) | :note(bytes) => overhead + bytes.size
    :release(_) => release_overhead
    :again(_) => overhead + stamp_size
  }
}

fn Kind.code(self) -> u8 {
  match self {
    :intention => intention_kind
    :reply(_) => reply_kind
    :note(_) => note_kind
    :release(_) => release_kind
    :again(_) => again_kind
  }
}

// True if the bytes after the header are this record's fields.
pub spec fn spells(bytes: [u8], record: Record) -> Bool {
  opaque

  key_end = overhead + record.key.size
  key_end <= bytes.size
    and Int.wrap(bytes.load_le64(header_size + 1)) == record.time.micros()
    and bytes[header_size + 9..header_size + 41] == record.fingerprint[..]
    and Int.wrap(bytes.load_le64(header_size + 41)) == record.key.size
    and bytes[overhead..key_end] == record.key
    and bytes[header_size] == record.kind.code()
    and match record.kind {
      :intention => true
      :reply(rest) | :note(rest) => bytes[key_end..] == rest
      :release(serial) => has_number(bytes, key_end, serial)
      :again(stamp) => has_number(bytes, key_end, stamp.time.micros())
        and has_number(bytes, key_end + 8, stamp.serial)
    }
}

spec fn has_number(bytes: [u8], at: Int, number: Int) -> Bool {
  0 <= at <= bytes.size - 8 and Int.wrap(bytes.load_le64(at)) == number
}

pub spec fn Record.is_at(self, log: [u8], extent: Extent) -> Bool {
  spells(between(log, extent.position, extent.position + extent.size), self)
}

// True if it's the key's record in the log, at its entry.
pub spec fn Outcome.is_for(self, log: [u8], hash: u64, key: [u8]) -> Bool {
  @entry.hash == hash and @key() == key and @record().is_at(log, @entry.extent)
}

pub spec fn lacks_key(log: [u8], extent: Extent, key: [u8], releases: Releases) -> Bool {
  every record: Record {
    if record.is_at(log, extent) and record.counts(releases) { record.key != key }
  }
}

// No bytes can be read as two different records.
pub proof fn spells_one_record(bytes: [u8], a: Record, b: Record) {
  about spells(bytes, a), spells(bytes, b)
  claim if spells(bytes, a) and spells(bytes, b) { a == b }
}

// A record reads back as it was written, and isn't taken for damage.
pub proof fn reads_back(record: Record, secret: Secret, position: Size) {
  claim decode(encode(record, secret, position), secret, position) == record
}

pub inline fn append(edit volume: Volume, record: Record) -> Extent fails Problem {
  claim if succeeds { Device.write returned _ }
  claim if fails and record.size() <= (old volume).room() {
    fails :disk_failed(_) and volume.is_in_doubt
  }

  claim before Volume.append(_, bytes) { spells(bytes, record) }
  claim every log: List<u8> {
    if succeeds and runs_on(log) { record.is_at(log, result) }
  }

  // A search that stops at the horizon can't miss the record.
  claim before Volume.append(ready, _) { ready.tail < ready.root.horizon }

  volume.prepare_for_record()
  bytes = encode(record, volume.root.secret, volume.tail)
  volume.append(bytes)
}

// Reads each of the records with this hash, until it comes to one for the key that counts.
pub fn find_outcome(
  volume: Volume,
  extents: [Extent],
  hash: u64,
  key: [u8],
  releases: Releases,
) -> Outcome? fails Problem {
  claim every log: List<u8> {
    if succeeds and reads_from(log) {
      match result {
        some(found) => extents.has(found.entry.extent)
          and found.is_for(log, hash, key)
          and found.record().counts(releases)
        none => every extent in extents { lacks_key(log, extent, key, releases) }
      }
    }
  }

  for extent in extents {
    outcome = read_outcome(volume, Entry { hash, extent })
    if outcome.key() == key and outcome.record().counts(releases) { return outcome }
  }

  none
}

pub fn read_outcome(volume: Volume, entry: Entry) -> Outcome fails Problem {
  claim never fails :full
  claim if succeeds { result.entry == entry }
  claim every log: List<u8> {
    if succeeds and reads_from(log) { result.record().is_at(log, entry.extent) }
  }

  bytes = volume.read(entry.extent)
  record = decode_indexed(bytes, volume.root.secret, entry.extent.position)
  release_serial: Size? = match record.kind {
    :reply(_) => none
    :release(serial) => serial
    :intention | :note(_) | :again(_) => fail :damaged
  }

  Record { key, fingerprint, time, .. } = record
  key_end = overhead + key.size
  Outcome { entry, fingerprint, time, release_serial, bytes, key_end }
}

// Puts a copy of the record in `out`, which has to be appended at the volume's tail.
pub fn put_copy(record: Record, volume: Volume, edit out: List<u8>) -> Extent {
  claim result.position == volume.tail + old out.size and result.size == record.size()
  claim out.size == old out.size + result.size and appears_at(out, old out, 0)
  claim every log: List<u8> {
    if appears_at(log, out, volume.tail) { record.is_at(log, result) }
  }

  position = volume.tail + out.size
  out.extend(encode(record, secret_of_copies(volume.root.secret), position))
  Extent { position, size: record.size() }
}

fn secret_of_copies(secret: Secret) -> Secret {
  var inverted = secret
  for edit byte in inverted { byte = ~byte }
  inverted
}

// Decodes a record or a copy.
fn decode_indexed(bytes: [u8], secret: Secret, position: Size) -> Record fails Problem {
  decode(bytes, secret, position) catch _ { decode(bytes, secret_of_copies(secret), position) }
}

// Checks and decodes the bytes of a record that was once synced at `position`.
fn decode(bytes: [u8], take secret: Secret, position: Size) -> Record fails Problem {
  claim if succeeds { spells(bytes, result) }
  claim every record: Record {
    if spells(bytes, record) and is_whole(bytes, secret, position) { succeeds }
  }

  if not is_whole(bytes, secret, position) { fail :damaged }
  decode_payload(bytes[header_size..])
}

// Visits the records from `start` on, and returns the position after the last whole one.
pub fn replay(volume: Volume, start: Size, visit: fn(Record, Extent)) -> Size fails Problem {
  var window = Window {}, position = start
  while position + header_size <= volume.limit() {
    decreases volume.limit() - position

    header = window.fetch(volume, Extent { position, size: header_size })
    size = size_in_header(header, volume.root.secret, position) else break
    extent = Extent { position, size }
    bytes = window.fetch(volume, extent)
    if not has_whole_payload(bytes, volume.root.secret) {
      check_nothing_follows(volume, extent.end())
      return position
    }

    visit(decode_payload(bytes[header_size..]), extent)
    position = extent.end()
  }

  check_nothing_follows(volume, position)
  position
}

// Each record is synced before the next is written, so a crash can only tear the last. If a header
// follows a broken record, ending the log there would forget requests that were answered.
fn check_nothing_follows(volume: Volume, start: Size) fails Problem {
  claim every ring: List<u8> {
    if succeeds and searches(ring) { has_no_header(volume, ring, start, volume.search_end()) }
  }

  secret = volume.root.secret
  end = volume.search_end()
  for position in start..end by window_size {
    invariant every ring: List<u8> {
      if searches(ring) { has_no_header(volume, ring, start, min(position, end)) }
    }

    // The windows overlap, so that each header is whole in one of them.
    size = min(window_size, end - position) + header_size
    bytes = volume.read_ring(Extent { position, size })
    for at in 0..bytes.size {
      if size_in_header(bytes[at..], secret, position + at) is not none { fail :damaged }
    }
  }
}

// True if each read of the ring agreed with this list, which has a byte for each position.
spec fn searches(ring: [u8]) -> Bool {
  every Volume.read_ring(_, extent) returned bytes { appears_at(ring, bytes, extent.position) }
}

spec fn has_no_header(volume: Volume, ring: [u8], from: Int, to: Int) -> Bool {
  every position: Size {
    if from <= position < to {
      size_in_header(between(ring, position, position + header_size), volume.root.secret, position)
        is none
    }
  }
}

inline fn encode(record: Record, secret: Secret, position: Size) -> List<u8> {
  claim spells(result, record) and result.size == record.size()
  claim is_whole(result, secret, position)

  var out = List<u8>()
  out.reserve_exact(record.size())
  out.grow_by(header_size, 0)
  out.push(record.kind.code())
  fields.put_moment(edit out, record.time)
  out.extend(record.fingerprint)
  fields.put_sized_bytes(edit out, record.key)
  match record.kind {
    :intention => {}
    :reply(bytes) | :note(bytes) => out.extend(bytes)
    :release(serial) => fields.put_number(edit out, serial)
    :again(stamp) => stamp.put(edit out)
  }

  out.store_le32(0, u32.wrap(position))
  out.store_le32(4, payload_hash(out[header_size..], secret))
  out.store_le64(8, u64(out.size - header_size))
  out.store_le64(tag_offset, tag(out, secret, position))
  out
}

fn decode_payload(payload: [u8]) -> Record fails Problem {
  var reader = fields.Reader { rest: payload }
  code = reader.bytes(1)[0]
  time = reader.moment()
  fingerprint = reader.array<32>()
  key = reader.sized_bytes()
  kind: Kind = match code {
    journal.intention_kind => :intention
    journal.reply_kind => :reply(reader.rest)
    journal.note_kind => :note(reader.rest)
    journal.release_kind => :release(reader.size())
    journal.again_kind => :again(Stamp.read(edit reader))
    else => fail :damaged
  }

  Record { key, fingerprint, time, kind }
}

// Returns the whole record's size, if the bytes begin with a header that was made for `position`.
fn size_in_header(bytes: [u8], secret: Secret, position: Size) -> Size? {
  claim if result is some(size) { size >= header_size }

  if bytes.size < header_size or bytes.load_le32(0) != u32.wrap(position) { return none }
  if bytes.load_le64(tag_offset) != tag(bytes, secret, position) { return none }
  payload_size = try Size.of(bytes.load_le64(8))
  Size.of(header_size + payload_size)
}

fn tag(header: [u8], secret: Secret, position: Size) -> u64 {
  siphash.siphash13(secret, u64(position), header[..tag_offset])
}

fn is_whole(bytes: [u8], secret: Secret, position: Size) -> Bool {
  size_in_header(bytes, secret, position) == bytes.size and has_whole_payload(bytes, secret)
}

// Early stores' records have a CRC in place of the hash. Accepting that doesn't help a client, who
// can't know what hash a CRC would have to match.
fn has_whole_payload(bytes: [u8], secret: Secret) -> Bool {
  stored = bytes.load_le32(4)
  payload = bytes[header_size..]
  stored == payload_hash(payload, secret) or stored == crc.crc32c(0, payload)
}

// It's keyed, so that no client can choose bytes that still pass once a crash has torn them. It
// starts with a number that no tag or key's hash does.
fn payload_hash(payload: [u8], secret: Secret) -> u32 {
  u32.wrap(siphash.siphash13(secret, u64.max_value() - 1, payload))
}

// The part of the log that a replay read last, so that it needn't read each record by itself.
type Window { position: Size = 0, bytes: List<u8> = [] }

fn Window.fetch(edit self, volume: Volume, extent: Extent) -> edit [u8] fails Problem {
  if extent.position < @position or extent.end() > @position + @bytes.size {
    size = max(extent.size, min(window_size, volume.limit() - extent.position))
    @bytes = volume.read(Extent { position: extent.position, size })
    @position = extent.position
  }

  @bytes[extent.position - @position..][..extent.size]
}
