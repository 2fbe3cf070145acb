import ./device { Device }
import ./simulated_disk { SimulatedDisk }

with Device = SimulatedDisk.new(100_000)

// Nobody can find two keys with the same hash, so this gives them one.
test "keys with the same hash keep their own replies" {
  var store = Store.create()
  now = Moment.epoch()
  for key in ["a", "b"] {
    record = Record { key, fingerprint: [u8(0); 32], time: now, reply: key.bytes }
    store.current.add(Entry { hash: 7, extent: journal.append(edit store.volume, record) }, now)
  }

  if each(false, true) { store.seal() }
  expect store.recall("a", 7)?.reply == ['a'] and store.recall("b", 7)?.reply == ['b']
  expect store.recall("c", 7) is none
}
