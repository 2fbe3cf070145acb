import ../device { Device }
import ../outcomes { Settings, Store }
import ../simulated_disk { SimulatedDisk }
import ./helpers { ask, at, listed, serve, start, year }

with Device = SimulatedDisk.new(1 << 20)

const now = at(0s)

test "a note comes back byte for byte, from its record and from many laps later" (bytes: [u8]) {
  with Device = SimulatedDisk.new(10_000) {
    var store = Store.create(Settings { reply_room: 20 })
    note = bytes.first_items(256)
    ticket = start(edit store, "a", now)
    store.note(ticket, "n".repeat(256), now)
    store.note(ticket, note, now)
    for n in 0..each(0, 2, 60) { serve(edit store, "{n}", at(n * 10h)) }
    Device.lose_power(1)
    expect Store.open().unresolved().map(unresolved => unresolved.note) == [some(copy note)]
  }
}

test "a note takes one write, one sync and no reads" {
  var store = Store.create()
  ticket = start(edit store, "a", now)
  before = copy Device.counts
  store.note(ticket, "ch_1", now)
  expect Device.counts.reads == before.reads
  expect Device.counts.writes == before.writes + 1 and Device.counts.syncs == before.syncs + 1
}

test "a note is refused for the first problem that applies, and the old one stays" {
  with Device = SimulatedDisk.new(20_000) {
    var store = Store.create(Settings { reply_room: 0 })
    done = start(edit store, "a", now)
    stopped = start(edit store, "b", now)
    running = start(edit store, "c", now)
    for ticket in [done, stopped, running] { store.note(ticket, "old", now) }
    store.finish(done, "", now)
    store.abandon(stopped)
    for n in 0..1000 {
      _ = store.begin("{n}", "body", now) catch :full { break }
    }

    too_long = "n".repeat(257)
    expect store.note(done, too_long, now) fails :stale_ticket
    expect store.note(stopped, too_long, now) fails :unresolved
    expect store.note(running, too_long, now) fails :note_too_long
    expect store.note(running, "n".repeat(256), now) fails :full
    expect ask(edit store, "c", now) == "in progress"
    if each(false, true) { store = Store.open() } else { store.abandon(running) }
    expect listed(store)[..2] == ["b: old", "c: old"]
  }
}

test "a worker whose store was opened again has its note refused" {
  var store = Store.create()
  ticket = start(edit store, "a", now)
  store = Store.open()
  expect store.note(ticket, "ch_1", now) fails :unresolved
}

test "a finished request's note isn't passed on to a later request with its key" {
  var store = Store.create()
  ticket = start(edit store, "a", now)
  store.note(ticket, "ch_1", now)
  store.finish(ticket, "paid", now)
  _ = start(edit store, "a", at(48h))
  expect listed(Store.open()) == ["a"]
}

fn long_note(n: Int) -> Text { "{n}".pad_end(256) }

test "a note can be replaced every minute for ten days, whatever else the store holds" {
  set_time_limit(120s)
  var store = Store.create()
  ticket = start(edit store, "a", now)
  match each(0..4) {
    1 => serve(edit store, "ordinary", now)
    2 => serve(edit store, "ahead", at(year))
    3 => store.note(ticket, "ahead", at(year))
    else => {}
  }

  for n in 0..14_400 { store.note(ticket, long_note(n), at(n * 1m)) }
  Device.lose_power(1)
  expect listed(Store.open()) == ["a: {long_note(14_399)}"]
}

test "replaced notes don't keep their room until a much later reply expires" {
  with Device = SimulatedDisk.new(30_000) {
    var store = Store.create(Settings { reply_room: 20 })
    serve(edit store, "before", at(-2h))
    ticket = start(edit store, "a", now)
    for n in 0..60 { store.note(ticket, long_note(n), now) }
    if each(false, true) { store = Store.open() }
    serve(edit store, "after", at(20h))
    expect store.finish(ticket, "r".repeat(20_000), at(24h + 1us)) succeeds
  }
}

test "a note's time holds up no reply's expiry" {
  var store = Store.create()
  if each(false, true) { serve(edit store, "ahead", at(year)) }
  ticket = start(edit store, "a", now)
  serve(edit store, "before", at(-1h))
  store.note(ticket, "ch_1", at(20h))
  serve(edit store, "x", now)
  if each(false, true) { store = Store.open() }
  expect ask(edit store, "x", at(24h + 1us)) == "new"
  expect listed(Store.open())[0] == "a: ch_1"
}

test "notes behind a reply that's ahead move it about once a period" {
  var store = Store.create()
  serve(edit store, "ahead", at(year))
  ticket = start(edit store, "a", now)
  reads = Device.counts.reads
  for n in 0..960 { store.note(ticket, "{n}", at(n * 15m)) }
  expect 0 < Device.counts.reads - reads <= 10 * 2
}

test "a disk that notes have filled takes them again after a period" {
  with Device = SimulatedDisk.new(20_000) {
    var store = Store.create()
    if each(false, true) { serve(edit store, "x", now) }
    ticket = start(edit store, "a", now)
    for n in 0..100 {
      store.note(ticket, long_note(n), now) catch :full { break }
    }

    expect store.note(ticket, long_note(0), now) fails :full
    for n in 0..30 { store.note(ticket, long_note(n), at(24h + 1us)) }
  }
}
