with Device = SimulatedDisk.new(2048)

fn read_at(offset: Size, size: Size) -> List<u8> {
  var bytes = List.filled(size, u8(0))
  Device.read(offset, edit bytes)
  bytes
}

test "a power failure only changes bytes whose write wasn't synced" (seed: Int) {
  Device.write(0, List.filled(2048, u8(1)))
  Device.sync()
  Device.write(500, List.filled(600, u8(2)))
  Device.lose_power(seed)
  expect read_at(0, 500).all(byte => byte == 1) and read_at(1100, 948).all(byte => byte == 1)
}

test "each sector of a write can be kept, lost or garbled" {
  var fates = Set<(Int, Int)>()
  for seed in 0..200 {
    Device.write(0, List.filled(1024, u8(0)))
    Device.sync()
    Device.write(0, List.filled(1024, u8(1)))
    Device.lose_power(seed)
    fates.add((fate(read_at(0, 512)), fate(read_at(512, 512))))
  }

  expect fates.size == 9
}

fn fate(sector: [u8]) -> Int {
  if sector.all(byte => byte == sector[0]) { sector[0] } else { -1 }
}

test "calls fail from the chosen one until a restart" {
  Device.fail_after(1)
  Device.write(0, "ab")
  expect Device.write(2, "cd") fails DeviceError { .. }
  expect Device.sync() fails DeviceError { .. }
  expect read_at(0, 1) fails DeviceError { .. }
  Device.restart()
  expect read_at(0, 4) == ['a', 'b', 'c', 0]
  expect Device.counts == Counts { reads: 1, writes: 1, syncs: 0 }
}

test "a call past the end fails" {
  expect Device.write(2047, "ab") fails DeviceError { .. }
  expect read_at(2048, 1) fails DeviceError { .. }
}
