import ../device { Device }
import ../outcomes { Store }
import ../simulated_disk { SimulatedDisk }
import ./helpers { ask, at, serve, start }

with Device = SimulatedDisk.new(100_000)

const now = at(0s)

test "a request is new, then in progress, then finished" {
  var store = Store.create()
  ticket = start(edit store, "a", now)
  expect ask(edit store, "a", now) == "in progress"
  expect ask(edit store, "a", now, "other") == "conflict"
  store.finish(ticket, "paid", now)
  expect ask(edit store, "a", now) == "paid"
  expect ask(edit store, "a", now, "other") == "conflict"
  expect ask(edit store, "b", now) == "new"
}

test "any reply comes back byte for byte after a crash" (key: [u8], body: [u8], reply: [u8]) {
  var store = Store.create()
  :new(ticket) = store.begin(key, body, now) else panic("an empty store knows no key")
  store.finish(ticket, reply, now)
  Device.lose_power(1)
  store = Store.open()
  expect store.begin(key, body, now) is :finished(again) and again == reply
  expect store.begin(key, body + [u8(0)], now) is :conflict
}

test "interrupted work is unresolved until a reply is recorded" {
  var store = Store.create()
  serve(edit store, "done", now)
  _ = start(edit store, "b", at(1s))
  _ = start(edit store, "a", at(2s))
  Device.lose_power(1)
  store = Store.open()
  _ = start(edit store, "running", now)
  expect ask(edit store, "a", now) == "unresolved"
  expect ask(edit store, "a", now, "other") == "conflict"

  tickets = store.unresolved()
  expect tickets.map(ticket => (ticket.key.utf8_lossy(), ticket.began))
    == [("b", at(1s)), ("a", at(2s))]

  store.finish(tickets[1], "was paid", now)
  expect ask(edit store, "a", now) == "was paid"
  expect store.unresolved().size == 1
}

test "an abandoned request is unresolved" {
  var store = Store.create()
  store.abandon(start(edit store, "a", now))
  expect ask(edit store, "a", now) == "unresolved"
}

test "a reply can't be replaced" {
  var store = Store.create()
  ticket = start(edit store, "a", now)
  store.finish(ticket, "first", now)
  expect store.finish(ticket, "second", now) fails :stale_ticket
  expect store.abandon(ticket) fails :stale_ticket
  expect ask(edit store, "a", now) == "first"
}

test "another store's ticket is refused" {
  foreign = with Device = SimulatedDisk.new(100_000) {
    var other = Store.create()
    start(edit other, "a", now)
  }

  var store = Store.create()
  _ = start(edit store, "a", now)
  expect store.finish(foreign, "paid", now) fails :stale_ticket
}

test "none of 5,000 other stores takes a store's ticket" {
  set_time_limit(120s)
  foreign = with Device = SimulatedDisk.new(20_000) {
    var first = Store.create()
    start(edit first, "a", now)
  }

  for _ in 0..5000 {
    with Device = SimulatedDisk.new(20_000) {
      var store = Store.create()
      _ = start(edit store, "a", now)
      expect store.finish(foreign, "paid", now) fails :stale_ticket
    }
  }
}

test "after a failed write, nothing is answered until the store is opened again" {
  var store = Store.create()
  ticket = start(edit store, "a", now)
  Device.fail_after(0)
  expect store.finish(ticket, "paid", now) fails :disk_failed(_)
  Device.restart()
  expect store.begin("b", "body", now) fails :needs_reopening
  expect store.finish(ticket, "paid", now) fails :needs_reopening
  store = Store.open()
  store.finish(ticket, "paid", now)
  expect ask(edit store, "a", now) == "paid"
}

test "a failed read doesn't make a finished request new" {
  var store = Store.create()
  serve(edit store, "a", now)
  Device.fail_after(0)
  expect store.begin("a", "body", now) fails :disk_failed(_)
  Device.restart()
  expect ask(edit store, "a", now) == "reply to a"
}

test "a reply that was never synced can't be shown and then lost" (seed: Int) {
  var store = Store.create()
  ticket = start(edit store, "a", now)
  Device.fail_after(1)
  expect store.finish(ticket, "paid", now) fails :disk_failed(_)
  Device.restart()
  store = Store.open()
  expect ask(edit store, "a", now) == "paid"
  Device.lose_power(seed)
  store = Store.open()
  expect ask(edit store, "a", now) == "paid"
}

test "keys and replies of megabytes come back, from the journal and from a sealed generation" {
  with Device = SimulatedDisk.new(16 << 20) {
    key = "k".repeat(1_200_000)
    var store = Store.create()
    serve(edit store, "small", now)
    serve(edit store, key, now)
    for later in [now, at(2h), at(3h)] {
      store = Store.open()
      expect ask(edit store, key, later) == "reply to {key}"
      expect ask(edit store, "small", later) == "reply to small"
    }
  }
}

// The second write lands where the first did, and may supply just the sectors that it lacked. The
// first reply would then come back with its old time, and expire at once.
test "two torn writes of a reply never make its request new" {
  var store = Store.create()
  ticket = start(edit store, "a", now)
  reply = "r".repeat(600)
  for time in [now, at(48h)] {
    Device.fail_after(1)
    expect store.finish(ticket, reply, time) fails :disk_failed(_)
    Device.lose_power(each(0..16))
    store = Store.open()
    answer = ask(edit store, "a", time)
    if answer == reply { return }
    expect answer == "unresolved"
  }
}

// These five bytes are CRC-32C's polynomial, so the reply has the same CRC with zeros in their
// place.
test "a torn reply is never given, though it has the CRC of the whole one" {
  var store = Store.create(), reply = List.filled(1500, u8(0))
  reply[600..605].copy_from([u8(0xf1), 0x76, 0xec, 0x05, 0x01])
  ticket = start(edit store, "a", now)
  Device.fail_after(1)
  expect store.finish(ticket, reply, now) fails :disk_failed(_)
  Device.lose_power(each(0..40))
  store = Store.open()
  answer = store.begin("a", "body", now)
  expect answer is :unresolved or (answer is :finished(again) and again == reply)
}
