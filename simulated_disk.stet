// A disk in memory, which counts its calls, fails on request, and tears writes when it loses power.

pub module

import random
import ./device { Device, DeviceError }

const sector_size = 512

pub data Counts { reads: Int = 0, writes: Int = 0, syncs: Int = 0 }

// A write that a power failure could still undo. The bytes that it replaced start at `saved_at` in
// the disk's `replaced`.
type UnsyncedWrite { offset: Size, size: Size, saved_at: Size }

pub type SimulatedDisk {
  pub readonly bytes: List<u8>,
  pub readonly counts: Counts = Counts {},
  unsynced: List<UnsyncedWrite> = [],
  replaced: List<u8> = [],
  calls_before_failure: Size? = none,
}

// Makes a disk of `size` zero bytes.
pub fn SimulatedDisk.new(size: Size) -> SimulatedDisk {
  SimulatedDisk { bytes: List.filled(size, u8(0)) }
}

// Lets that many more reads, writes and syncs succeed, and fails the rest until a restart.
pub fn SimulatedDisk.fail_after(edit self, calls: Size) { @calls_before_failure = calls }

// Ends a failure and loses nothing, as when only the program crashed. What wasn't synced can still
// be lost later.
pub fn SimulatedDisk.restart(edit self) { @calls_before_failure = none }

// Restarts after a power failure. In each write that wasn't synced, the seed decides for each
// sector whether its part is kept, lost or garbled.
pub fn SimulatedDisk.lose_power(edit self, seed: Int) {
  var rng = random.new(seed)
  for write in reverse @unsynced {
    var done = 0
    while done < write.size {
      decreases write.size - done

      at = write.offset + done
      size = min(write.size - done, sector_size - at % sector_size)
      match rng.below(4) {
        0 => @bytes[at..at + size].copy_from(@replaced[write.saved_at + done..][..size])
        1 => @bytes[at..at + size].copy_from(rng.bytes(size))
        else => {}
      }

      done += size
    }
  }

  @settle()
  @restart()
}

// Damages one byte, as a failing medium might.
pub fn SimulatedDisk.damage(edit self, offset: Size) {
  require offset < @bytes.size

  @bytes[offset] = ~@bytes[offset]
}

fn SimulatedDisk.settle(edit self) {
  @unsynced.clear()
  @replaced.clear()
}

fn SimulatedDisk.spend_call(edit self) fails DeviceError {
  left = @calls_before_failure else return
  if left == 0 { fail DeviceError { reason: "a simulated failure" } }
  @calls_before_failure = left - 1
}

fn SimulatedDisk.check_range(self, offset: Size, size: Size) fails DeviceError {
  if offset + size > @bytes.size { fail DeviceError { reason: "past the end of the disk" } }
}

pub SimulatedDisk is Device {
  fn size(self) -> Size { @bytes.size }

  fn read(edit self, offset: Size, edit into: [u8]) fails DeviceError {
    @spend_call()
    @check_range(offset, into.size)
    @counts.reads += 1
    into.copy_from(@bytes[offset..offset + into.size])
  }

  fn write(edit self, offset: Size, bytes: [u8]) fails DeviceError {
    @check_range(offset, bytes.size)

    // A write that fails may still have reached the disk, so the first half of one does here.
    size = if @calls_before_failure == 0 { bytes.size / 2 } else { bytes.size }
    @unsynced.push(UnsyncedWrite { offset, size, saved_at: @replaced.size })
    @replaced.extend(@bytes[offset..offset + size])
    @bytes[offset..offset + size].copy_from(bytes[..size])
    @spend_call()
    @counts.writes += 1
  }

  fn sync(edit self) fails DeviceError {
    @spend_call()
    @counts.syncs += 1
    @settle()
  }
}
