import ./device { Device }
import ./simulated_disk { SimulatedDisk }

with Device = SimulatedDisk.new(100_000)

// Nobody can find two keys with the same hash, so this gives them one.
test "keys with the same hash keep their own replies" {
  var store = Store.create()
  now = Moment.epoch()
  for key in ["a", "b"] {
    record = Record { key, fingerprint: [u8(0); 32], time: now, reply: key.bytes }
    store.current.add(Entry { hash: 7, extent: journal.append(edit store.volume, record) }, now)
  }

  if each(false, true) { store.seal(now) }
  expect store.recall("a", 7)?.reply == ['a'] and store.recall("b", 7)?.reply == ['b']
  expect store.recall("c", 7) is none
}

test "a seal takes exactly the room that was worked out for it" (replies: u8, keys: Set<[u8; 2]>) {
  var store = Store.create(Settings { reply_room: 0 })
  now = Moment.epoch()
  for key in keys { _ = store.begin(key, "", now) }
  for n in 0..=Int(replies) {
    if store.begin("key {n}", "", now) is :new(ticket) { store.finish(ticket, "", now) }
  }

  expected = store.volume.tail + store.load().seal_size(store.volume.root.settings)
  store.seal(now)
  expect store.volume.tail == expected
}
