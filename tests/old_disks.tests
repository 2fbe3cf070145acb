// Disks that earlier versions wrote. DESIGN.md lists what's kept for them.

import ../device { Device }
import ../outcomes { Settings, Store }
import ../simulated_disk { SimulatedDisk }
import ./helpers { ask, at, listed, serve, start, year }

// A disk that was written by the first version of the format. Don't make it again with this one.
const early_store: [u8] = embed "early_store.bin"

with Device = SimulatedDisk.new(early_store.size)

test "an early store keeps its answers, and takes new requests" {
  Device.write(0, early_store)
  var store = Store.open()
  serve(edit store, "added", at(1h))
  for now in [at(1h), at(2h), at(3h)] {
    store = Store.open()
    expect ask(edit store, "carried", now) == "unresolved"
    for key in ["sealed", "recent", "added"] {
      expect ask(edit store, key, now) == "reply to {key}"
    }
  }
}

// It was written before replies could be moved, and refused "7". Don't make it again.
const clogged_store: [u8] = embed "clogged_store.bin"

test "a disk that an earlier version let fill up behind such a reply takes requests again" {
  with Device = SimulatedDisk.new(clogged_store.size) {
    Device.write(0, clogged_store)
    var store = Store.open()
    for n in 7..50 { serve(edit store, "{n}", at(n * 12h), "paid") }
    store = Store.open()
    expect ["odd", "carried", "49", "0"].map(key => ask(edit store, key, at(600h)))
      == ["reply to odd", "unresolved", "paid", "new"]
  }
}

// The start of a disk of 1 MiB, from the last version that had no notes. Don't make it again.
const noteless_store: [u8] = embed "noteless_store.bin"

test "a store from before there were notes opens, and its requests have none" {
  with Device = SimulatedDisk.new(1 << 20) {
    Device.write(0, noteless_store)
    var store = Store.open()
    expect ask(edit store, "a", at(2h)) == "paid"
    expect listed(store) == ["b"]
    store.release(store.unresolved()[0], at(2h))
    expect ask(edit store, "b", at(2h)) == "again"
  }
}

// The start of a disk of 1 MiB, from the last version whose room was fixed. Don't make it again.
const fixed_room_store: [u8] = embed "fixed_room_store.bin"

test "a store from before the room could change opens, and its room can be changed" {
  with Device = SimulatedDisk.new(1 << 20) {
    Device.write(0, fixed_room_store)
    var store = Store.open()
    expect store.settings().reply_room == 700
    store.set_reply_room(2000)
    Device.lose_power(1)
    store = Store.open()
    expect store.settings().reply_room == 2000
    expect ask(edit store, "a", at(0s)) == "paid"
    expect listed(store) == ["b"]
  }
}

// The start of a disk of 1 MiB, from the last version whose root had no time. Don't make it again.
const timeless_root_store: [u8] = embed "timeless_root_store.bin"

test "a store from before its root had a time opens, and keeps its change of the room" {
  with Device = SimulatedDisk.new(1 << 20) {
    Device.write(0, timeless_root_store)
    for hours in 2..5 {
      var store = Store.open()
      expect store.settings().reply_room == 20 and listed(store) == ["b"]
      expect ask(edit store, "a", at(hours * 1h)) == "paid"
      serve(edit store, "{hours}", at(hours * 1h))
    }
  }
}

// The start of a disk of 20,000 bytes, from the last version before the code was tidied. It has
// each kind of record, a moved reply and a change of the room. Don't make it again.
const varied_store: [u8] = embed "varied_store.bin"

test "a store with each kind of record opens, and keeps its answers" {
  with Device = SimulatedDisk.new(20_000) {
    Device.write(0, varied_store)
    var store = Store.open()
    expect store.settings().reply_room == 300
    expect listed(store) == ["n: ch_1", "t"]
    expect ["odd", "b", "r", "a"].map(key => ask(edit store, key, at(27h), "b"))
      == ["paid", "paid", "again", "new"]
  }
}

test "the calls that made that store still write the same bytes" {
  with Device = SimulatedDisk.new(20_000) {
    // A root has its secret after its magic and its sequence.
    Random.bytes.answer_next(copy varied_store[16..32])
    var store = Store.create(Settings { reply_room: 100 })
    for (key, now) in [("odd", at(year)), ("a", at(0s))] {
      store.finish(start(edit store, key, now, "b"), "paid", now)
    }

    store.note(start(edit store, "n", at(0s), "b"), "ch_1", at(0s))
    for key in ["r", "t"] { store.release(start(edit store, key, at(20h), "b"), at(20h)) }
    store.set_reply_room(300)
    expect ask(edit store, "t", at(25h), "b") == "again"
    store.finish(start(edit store, "b", at(27h), "b"), "paid", at(27h))
    expect Device.bytes == varied_store + List.filled(20_000 - varied_store.size, u8(0))
  }
}
