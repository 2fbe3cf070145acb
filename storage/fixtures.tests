import ../device { Device, DeviceError }
import ./root { slot_size }
import ./settings { Settings }
import ./volume as volumes { Volume }

pub const secret = [u8(7); 16]

// Formats the test's disk.
pub fn new_volume() -> Volume {
  volumes.create(Settings { retention: 5m, slice: 1m }, secret)
  volumes.open()
}

// Ruins both copies of the root in the first slot, which is 0, or in the second.
pub fn zero_slot(slot: Int) { Device.write(slot * slot_size, [u8(0); slot_size]) }

// Reads are numbered from 0.
pub type BadReads = from_number(Int) | only_number(Int) | starting_between(Size, Size)

// The test's disk, except that those reads fail.
pub data FailingReads { bad: BadReads, count: Int = 0 }

pub FailingReads is Device {
  forward size, write, sync

  fn read(edit self, offset: Size, edit into: [u8]) fails DeviceError {
    is_bad = match @bad {
      :from_number(first) => @count >= first
      :only_number(number) => @count == number
      :starting_between(from, to) => from <= offset < to
    }

    @count += 1
    if is_bad { fail DeviceError { reason: "a bad read" } }
    Device.read(offset, edit into)
  }
}
