import ../device { Device }
import ../outcomes { Settings, Store }
import ../simulated_disk { SimulatedDisk }
import ./helpers { ask, at, listed, serve, start }

with Device = SimulatedDisk.new(1 << 20)

const now = at(0s)

test "a note comes back byte for byte, from its record and from many laps later" (bytes: [u8]) {
  with Device = SimulatedDisk.new(10_000) {
    var store = Store.create(Settings { reply_room: 20 })
    note = bytes.first_items(256)
    ticket = start(edit store, "a", now)
    store.note(ticket, "n".repeat(256), now)
    store.note(ticket, note, now)
    for n in 0..each(0, 2, 60) { serve(edit store, "{n}", at(n * 10h)) }
    Device.lose_power(1)
    expect Store.open().unresolved().map(unresolved => unresolved.note) == [some(copy note)]
  }
}

test "a note takes one write, one sync and no reads" {
  var store = Store.create()
  ticket = start(edit store, "a", now)
  before = copy Device.counts
  store.note(ticket, "ch_1", now)
  expect Device.counts.reads == before.reads
  expect Device.counts.writes == before.writes + 1 and Device.counts.syncs == before.syncs + 1
}

test "a note is refused for the first problem that applies, and the old one stays" {
  with Device = SimulatedDisk.new(20_000) {
    var store = Store.create(Settings { reply_room: 0 })
    done = start(edit store, "a", now)
    stopped = start(edit store, "b", now)
    running = start(edit store, "c", now)
    for ticket in [done, stopped, running] { store.note(ticket, "old", now) }
    store.finish(done, "", now)
    store.abandon(stopped)
    for n in 0..1000 {
      _ = store.begin("{n}", "body", now) catch :full { break }
    }

    too_long = "n".repeat(257)
    expect store.note(done, too_long, now) fails :stale_ticket
    expect store.note(stopped, too_long, now) fails :unresolved
    expect store.note(running, too_long, now) fails :note_too_long
    expect store.note(running, "n".repeat(256), now) fails :full
    expect ask(edit store, "c", now) == "in progress"
    if each(false, true) { store = Store.open() } else { store.abandon(running) }
    expect listed(store)[..2] == ["b: old", "c: old"]
  }
}

test "a worker whose store was opened again has its note refused" {
  var store = Store.create()
  ticket = start(edit store, "a", now)
  store = Store.open()
  expect store.note(ticket, "ch_1", now) fails :unresolved
}

test "a finished request's note isn't passed on to a later request with its key" {
  var store = Store.create()
  ticket = start(edit store, "a", now)
  store.note(ticket, "ch_1", now)
  store.finish(ticket, "paid", now)
  _ = start(edit store, "a", at(48h))
  expect listed(Store.open()) == ["a"]
}
