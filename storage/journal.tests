import ../simulated_disk { SimulatedDisk }
import ./fixtures { new_volume }
import ./root as roots
import ./volume as volumes

with Device = SimulatedDisk.new(roots.area_size + 4000)

fn intention(key: [u8]) -> Record {
  Record { key, fingerprint: [u8(1); 32], time: Moment.epoch(), reply: none }
}

fn replayed_keys() -> List<Text> {
  volume = volumes.open()
  var keys = List<Text>()
  _ = replay(volume, volume.root.head, (record, _) => keys.push(record.key.utf8_lossy()))
  keys
}

test "a record reads back the same" (key: [u8], reply: [u8], time: Moment, position: Size) {
  record = Record { ..intention(key), time, reply: if each(true, false) { reply } else { none } }
  bytes = encode(record, [u8(7); 16], position)
  expect bytes.size == record.size()
  expect decode(bytes, [u8(7); 16], position) == record
}

test "a record is refused with any byte changed, another secret or another position" {
  var bytes = encode(intention("key"), [u8(7); 16], 5)
  expect decode(bytes, [u8(8); 16], 5) fails :damaged
  expect decode(bytes, [u8(7); 16], 5 + (1 << 32)) fails :damaged
  bytes[each(0..bytes.size)] ^= 1
  expect decode(bytes, [u8(7); 16], 5) fails :damaged
}

test "a replay has all of a torn record or none of it" (seed: Int) {
  var volume = new_volume()
  long_key = "k".repeat(1200)
  _ = append(edit volume, intention("first"))
  Device.fail_after(each(0, 1))
  expect append(edit volume, intention(long_key)) fails :disk_failed(_)
  Device.lose_power(seed)
  keys = replayed_keys()
  expect keys == ["first"] or keys == ["first", long_key]
}

test "a replay ignores the records of the ring's last lap" {
  // Four records fill the ring exactly, so the fifth ends where the second began.
  var volume = new_volume()
  for name in ["a", "b", "c", "d"] {
    _ = append(edit volume, intention(name.repeat(1000 - overhead)))
  }

  expect replayed_keys().size == 4
  volume.commit(roots.Root { ..volume.root, head: volume.tail })
  _ = append(edit volume, intention("e".repeat(1000 - overhead)))
  expect replayed_keys() == ["e".repeat(1000 - overhead)]
}
