import ../simulated_disk { SimulatedDisk }
import ./eras { Era }
import ./fixtures { new_volume, secret }

with Device = SimulatedDisk.new(roots.area_size + 10)

test "the log wraps around the ring, and stops short of its own head" {
  var volume = new_volume()
  first = volume.append("abcdefg")
  expect volume.append("hijk") fails :full
  volume.commit(Root { ..volume.root, head: 5 })
  second = volume.append("hijklmno")
  expect volume.append("p") fails :full
  expect volume.read(second) == "hijklmno".bytes
  expect volume.read(Extent { position: 5, size: 2 }) == "fg".bytes
  expect volume.read(first) fails :damaged
}

test "a torn root leaves the old one or the new one" (seed: Int) {
  var volume = new_volume()
  _ = volume.append("abc")
  before = copy volume.root
  Device.fail_after(each(0, 1))
  expect volume.commit(Root { ..before, head: 3 }) fails :disk_failed(_)
  expect volume.is_in_doubt
  Device.lose_power(seed)
  expect [before, Root { ..before, sequence: 2, head: 3 }].has(open().root)
}

test "one damaged byte doesn't bring back an older root" {
  var volume = new_volume()
  _ = volume.append("abc")
  volume.commit(Root { ..volume.root, head: 3 })
  undamaged = copy Device.bytes
  for offset in 0..roots.area_size {
    Device.damage(offset)
    expect open().root == volume.root
    Device.write(offset, undamaged[offset..offset + 1])
  }
}

test "a store is never created over another, even a damaged one" {
  expect open() fails :no_store
  _ = new_volume()
  expect create(Settings {}, secret) fails :disk_in_use
  for offset in 0..roots.area_size by 512 { Device.damage(offset) }
  expect open() fails :damaged
  expect create(Settings {}, secret) fails :disk_in_use
}

test "a creation that was interrupted either opens or can be done again" (seed: Int) {
  Device.fail_after(each(0..6))
  expect create(Settings {}, secret) fails :disk_failed(_)
  Device.lose_power(seed)
  volume = open() catch :no_store { new_volume() }
  expect volume.room() == 10
}

test "a disk of the wrong size is refused" {
  _ = new_volume()
  bytes = copy Device.bytes
  with Device = SimulatedDisk.new(bytes.size + 1) {
    Device.write(0, bytes)
    expect open() fails :disk_resized
  }

  with Device = SimulatedDisk.new(roots.area_size) {
    expect create(Settings {}, secret) fails :disk_too_small
  }
}

// The proofs about replies assume this.
test "the log reads back what was appended, on every lap" (steps: [(u8, u8)]) {
  var volume = new_volume(), log = List<u8>()
  for (appended, freed) in steps {
    bytes = List.filled_by(appended % (volume.room() + 1), at => u8.wrap(log.size + at + 1))
    expect volume.append(bytes) == Extent { position: log.size, size: bytes.size }
    log.extend(bytes)
    head = volume.root.head
    for from in head..=log.size {
      for to in from..=log.size {
        expect volume.read(Extent { position: from, size: to - from }) == log[from..to]
      }
    }

    volume.commit(Root { ..volume.root, head: head + freed % (log.size - head + 1) })
  }
}

// A creation that was interrupted can leave anything in the first slot, and nothing past it.
fn expect_refused_with_a_byte_at(offsets: [Int], disk_size: Size) {
  var disk = SimulatedDisk.new(disk_size)
  for offset in offsets {
    disk.damage(offset)
    with Device = edit disk {
      expect open() fails :damaged
      expect create(Settings {}, secret) fails :disk_in_use
    }

    disk.damage(offset)
  }

  expect disk.counts.writes == 0
}

test "a disk with any byte past the first slot isn't blank" {
  expect_refused_with_a_byte_at(
    List.filled_by(2000, n => roots.slot_size + n),
    roots.slot_size + 2000,
  )
}

test "a large disk isn't blank, however far in its one byte is" {
  set_time_limit(120s)
  size = 2_500_000
  expect_refused_with_a_byte_at(List.filled_by(5, n => size - 1 - n * 500_000), size)
}

test "a root reads back the same, with any number of eras" (slice_ended: Moment?) {
  var volume = new_volume()
  eras = List.filled_by(each(0..=24), n => Era { end: (1 << 56) - n, room: (1 << 56) - 2 * n })
  volume.commit(Root { ..volume.root, eras, slice_ended })
  expect open().root == volume.root
}
