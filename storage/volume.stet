// A log that runs around a ring on the disk, and the root that says where it begins. Every write
// that the store makes is made here, and is synced before the call returns.
//
// A position counts the bytes of the log that came before it. So an open volume never uses one
// twice, although it reuses its place in the ring. A log that has lost its end, to a crash, to
// damage or to a restored backup, opens with an earlier tail, and uses the positions after that
// again.

import ../device { Device }
import ./fields
import ./problem { Problem }
import ./root as roots { Capacity, Root, Secret }
import ./settings { Settings }

// How much a search of the disk reads at a time.
pub const window_size = 1 << 20

pub data Extent { position: Size, size: Size }

pub fn Extent.end(self) -> Size { @position + @size }

pub spec fn Extent.is_within(self, from: Int, to: Int) -> Bool {
  from <= @position and @position + @size <= to
}

// The bytes that `put` writes.
pub const extent_size = 16

pub fn Extent.put(self, edit out: List<u8>) {
  fields.put_number(edit out, @position)
  fields.put_number(edit out, @size)
}

pub fn Extent.read(edit reader: fields.Reader) -> Extent fails Problem {
  Extent { position: reader.size(), size: reader.size() }
}

pub type Volume {
  pub readonly root: Root,
  // The position of the next append.
  pub readonly tail: Size,
  // True from the start of a write until it's synced, and so for good if either fails.
  pub readonly is_in_doubt: Bool = false,
  // True if this root may not be the last that was written. Writing another settles that.
  pub readonly may_have_lost_root: Bool,
}

// True if the two have the same settings, secret and capacity.
pub spec fn Volume.has_settings_of(self, other: Volume) -> Bool {
  @root.settings == other.root.settings
    and @root.secret == other.root.secret
    and @root.capacity == other.root.capacity
}

// While a volume is open its tail only goes forward, so claims can picture the log as one list of
// all the bytes that are appended. This says that a call's reads agree with that list. It's what
// the proofs assume of the ring and the disk.
pub spec fn reads_from(log: [u8]) -> Bool {
  every Volume.read(_, extent) returned bytes { appears_at(log, bytes, extent.position) }
}

// True if all that a call appended and read agrees with the log.
pub spec fn runs_on(log: [u8]) -> Bool {
  reads_from(log)
    and every Volume.append(_, bytes) returned extent { appears_at(log, bytes, extent.position) }
}

// The log's bytes between two positions, or no bytes if it has no such part.
pub spec fn between(log: [u8], from: Int, to: Int) -> [u8] {
  if 0 <= from <= to <= log.size { log[from..to] } else { [] }
}

// True if this part of the disk is in the ring, and has no position from the head up to the tail.
pub spec fn Volume.is_free(self, offset: Int, size: Int) -> Bool {
  start = offset - roots.area_size
  @root.capacity > 0
    and 0 <= start
    and start + size <= @root.capacity
    and every position in @root.head..@tail {
      not (start <= position % @root.capacity < start + size)
    }
}

pub fn create(settings: Settings, secret: Secret) fails Problem {
  is_blank = {
    _ = read_volume()
    false
  } catch e {
    match e {
      :no_store => true
      :damaged => false
      else => fail e
    }
  }

  if not is_blank { fail :disk_in_use }
  capacity = Device.size() - roots.area_size
  root = Root { secret, settings, capacity, horizon: horizon_from(0, capacity) }
  write_root(root)
  write_root(Root { ..root, sequence: 1 })
}

// Opens the log with its tail at its head. Before anything is appended, recovery.stet finds the
// real tail, and makes the repairs that it lists.
pub fn open() -> Volume fails Problem {
  // A program that crashed may have left a write that can be read but could still be lost. Nothing
  // may be answered from it until it's safe.
  sync()
  volume = read_volume()
  if Device.size() != roots.area_size + volume.root.capacity { fail :disk_resized }
  volume
}

pub fn Volume.resume_at(edit self, tail: Size) {
  require @root.head <= tail <= @limit()

  @tail = tail
}

// The position at which the log would run into its own head.
pub fn Volume.limit(self) -> Int { @root.head + @root.capacity }

pub fn Volume.room(self) -> Int { @limit() - @tail }

pub fn Volume.read(self, extent: Extent) -> List<u8> fails Problem {
  claim if succeeds { result.size == extent.size }

  if extent.position < @root.head or extent.end() > @limit() { fail :damaged }
  @read_ring(extent)
}

// Reads whatever is now in these positions' places, whichever lap wrote it.
pub fn Volume.read_ring(self, extent: Extent) -> List<u8> fails Problem {
  var bytes = List.filled(extent.size, u8(0)), done = 0
  while done < extent.size {
    decreases extent.size - done

    rest = Extent { position: extent.position + done, size: extent.size - done }
    (offset, size) = place(@root.capacity, rest)
    read_at(offset, edit bytes[done..done + size])
    done += size
  }

  bytes
}

// Reads a block that ends with a checksum, and returns the rest of it.
pub fn Volume.read_checked(self, extent: Extent) -> List<u8> fails Problem {
  claim every log: List<u8> {
    if succeeds and reads_from(log) {
      result == between(log, extent.position, extent.position + extent.size - fields.checksum_size)
    }
  }

  var bytes = @read(extent)
  size = bytes.size - fields.checksum_size
  if size < 0 or bytes.le32(size) != fields.checksum(extent.position, bytes[..size]) {
    fail :damaged
  }

  bytes.truncate(size)
  bytes
}

pub fn Volume.append(edit self, bytes: [u8]) -> Extent fails Problem {
  claim if fails and Device.write called { @is_in_doubt }

  // It overwrites no root, and no part of the log that's in use.
  claim before Device.write(offset, written) {
    if (old @root).head <= old @tail { (old self).is_free(offset, written.size) }
  }

  if bytes.size > @room() { fail :full }
  extent = Extent { position: @tail, size: bytes.size }
  if bytes.is_empty() { return extent }

  @write_at_tail(bytes)
  @tail = extent.end()
  extent
}

// Makes sure that the free room begins with this many zeros, or is all zeros if it's smaller.
pub fn Volume.erase_past_tail(edit self, size: Size) fails Problem {
  bytes = @read(Extent { position: @tail, size: min(size, @room()) })
  if bytes.any(byte => byte != 0) { @write_at_tail(List.filled(bytes.size, u8(0))) }
}

fn Volume.write_at_tail(edit self, bytes: [u8]) fails Problem {
  proved require bytes.size <= @room()
  claim before Device.write(offset, written) {
    if (old @root).head <= old @tail { (old self).is_free(offset, written.size) }
  }

  (offset, first_size) = place(@root.capacity, Extent { position: @tail, size: bytes.size })
  prove every position in @root.head..@tail {
    behind = @tail % @root.capacity - (@tail - position)
    position % @root.capacity == if behind >= 0 { behind } else { behind + @root.capacity }
  }

  @is_in_doubt = true
  write_at(offset, bytes[..first_size])
  if first_size < bytes.size { write_at(roots.area_size, bytes[first_size..]) }
  sync()
  @is_in_doubt = false
}

// Replaces the root, with one write.
pub fn Volume.commit(edit self, changed: Root) fails Problem {
  claim fails == @is_in_doubt

  // It writes only to the slot that the present root isn't in.
  claim before Device.write(offset, written) {
    offset == roots.slot_size - (old @root).offset() and written.size == roots.slot_size
  }

  root = Root { ..changed, sequence: @root.sequence + 1 }
  @is_in_doubt = true
  write_root(root)
  @is_in_doubt = false
  @root = root
  @may_have_lost_root = false
}

// Makes sure that a record may start at the tail. The horizon has to be past it, and both slots
// have to know of the last change of the reply room, or losing one would silently undo that.
pub fn Volume.prepare_for_record(edit self) fails Problem {
  if @tail >= @root.horizon {
    @commit(Root { ..@root, horizon: horizon_from(@tail, @root.capacity) })
  } else if @root.changed_at() == @tail {
    @commit(@root)
  }
}

// No record starts at this position or past it. It can be past the limit, since a newer root that
// has been lost may have freed more room. Or that root may have moved the horizon, but not both.
pub fn Volume.search_end(self) -> Int {
  // An early store's root has no horizon, so any place in the ring has to be tried on two laps.
  if @root.horizon == 0 { return @limit() + @root.capacity }
  if @may_have_lost_root { max(@root.horizon, @limit()) } else { @root.horizon }
}

// Writes one copy of the present root over the copy at this offset, in either slot.
pub fn Volume.copy_root_to(self, offset: Size) fails Problem {
  require offset < roots.area_size and offset % roots.copy_size == 0

  write_at(offset, @root.slot_bytes()[..roots.copy_size])
  sync()
}

// The horizon is kept near enough for one read to reach it.
fn horizon_from(tail: Size, capacity: Capacity) -> Size { tail + min(window_size, capacity) }

// Returns where an extent begins on the disk, and how much of it comes before the ring's end.
fn place(capacity: Capacity, extent: Extent) -> (Size, Size) {
  // It's past the roots, and doesn't run off the disk.
  claim roots.area_size <= result.0 and result.0 + result.1 <= roots.area_size + capacity

  start = extent.position % capacity
  (roots.area_size + start, min(extent.size, capacity - start))
}

fn read_volume() -> Volume fails Problem {
  if Device.size() <= roots.area_size { fail :disk_too_small }
  slots = read_slots()
  if roots.latest(slots) is some(root) {
    return Volume { root, tail: root.head, may_have_lost_root: not root.is_surely_last(slots) }
  }

  // Creation fills the first slot before it writes anything else, so that's all that an interrupted
  // one can leave. Anything further on is another program's, or a store that has lost its roots.
  fail if is_blank_from(roots.slot_size) { :no_store } else { :damaged }
}

fn is_blank_from(start: Size) -> Bool fails Problem {
  end = Device.size()
  for offset in start..end by window_size {
    var bytes = List.filled(min(window_size, end - offset), u8(0))
    read_at(offset, edit bytes)
    if bytes.any(byte => byte != 0) { return false }
  }

  true
}

fn write_root(root: Root) fails Problem {
  write_at(root.offset(), root.slot_bytes())
  sync()
}

pub fn read_slots() -> [u8; roots.area_size] fails Problem {
  var slots = [u8(0); roots.area_size]
  read_at(0, edit slots)
  slots
}

fn read_at(offset: Size, edit into: [u8]) fails Problem {
  Device.read(offset, edit into) catch e { fail :disk_failed(e.reason) }
}

fn write_at(offset: Size, bytes: [u8]) fails Problem {
  Device.write(offset, bytes) catch e { fail :disk_failed(e.reason) }
}

fn sync() fails Problem {
  Device.sync() catch e { fail :disk_failed(e.reason) }
}
