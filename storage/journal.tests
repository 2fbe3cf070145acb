import random
import ../simulated_disk { SimulatedDisk }
import ./fixtures { new_volume }
import ./root as roots
import ./volume as volumes

with Device = SimulatedDisk.new(roots.area_size + 4000)

fn intention(key: [u8]) -> Record {
  Record { key, fingerprint: [u8(1); 32], time: Moment.epoch(), kind: :intention }
}

fn replayed_keys() -> List<Text> {
  volume = volumes.open()
  var keys = List<Text>()
  _ = replay(volume, volume.root.head, (record, _) => keys.push(record.key.utf8_lossy()))
  keys
}

test "a record reads back the same" (key: [u8], reply: [u8], time: Moment, position: Size) {
  record = Record {
    ..intention(key),
    time,
    kind: each(
      Kind.intention,
      :reply(reply),
      :note(reply),
      :release(position),
      :again(Stamp { time, serial: position }),
    ),
  }

  bytes = encode(record, [u8(7); 16], position)
  expect bytes.size == record.size()
  expect decode(bytes, [u8(7); 16], position) == record
}

test "a record is refused with any byte changed, another secret or another position" {
  var bytes = encode(intention("key"), [u8(7); 16], 5)
  expect decode(bytes, [u8(8); 16], 5) fails :damaged
  expect decode(bytes, [u8(7); 16], 5 + (1 << 32)) fails :damaged
  bytes[each(0..bytes.size)] ^= 1
  expect decode(bytes, [u8(7); 16], 5) fails :damaged
}

test "a replay has all of a torn record or none of it" (seed: Int) {
  var volume = new_volume()
  long_key = "k".repeat(1200)
  _ = append(edit volume, intention("first"))
  Device.fail_after(each(0, 1))
  expect append(edit volume, intention(long_key)) fails :disk_failed(_)
  Device.lose_power(seed)
  keys = replayed_keys()
  expect keys == ["first"] or keys == ["first", long_key]
}

test "a replay ignores the records of the ring's last lap" {
  // Four records fill the ring exactly, so the fifth ends where the second began.
  var volume = new_volume()
  for name in ["a", "b", "c", "d"] {
    _ = append(edit volume, intention(name.repeat(1000 - overhead)))
  }

  expect replayed_keys().size == 4
  volume.commit(roots.Root { ..volume.root, head: volume.tail })
  _ = append(edit volume, intention("e".repeat(1000 - overhead)))
  expect replayed_keys() == ["e".repeat(1000 - overhead)]
}

fn record_with(chosen: [u8], is_reply: Bool) -> Record {
  if is_reply { Record { ..intention("key"), kind: :reply(chosen) } } else { intention(chosen) }
}

// Searches, as a client could in a store of its own, for two choices whose records share a header.
fn look_alikes(is_reply: Bool) -> (List<u8>, List<u8>) {
  var rng = random.new(1), by_header = Map<List<u8>, List<u8>>()
  loop {
    chosen = rng.bytes(16)
    bytes = encode(record_with(chosen, is_reply), [u8(0); 16], 5)
    if by_header.put(bytes[..header_size], chosen) is some(earlier) { return (earlier, chosen) }
  }
}

test "bytes that pass for a record's own in one store don't in another" {
  set_time_limit(120s)
  is_reply = each(false, true)
  (written, left_by_crash) = look_alikes(is_reply)
  for n in 1..=255 {
    secret = [u8(n); 16]
    var bytes = encode(record_with(written, is_reply), secret, 5)
    bytes[bytes.size - written.size..].copy_from(left_by_crash)
    expect decode(bytes, secret, 5) fails :damaged
  }
}
