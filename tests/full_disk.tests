import ../device { Device }
import ../outcomes { Settings, Store, Ticket }
import ../simulated_disk { SimulatedDisk }
import ./helpers { ask, at, fill, listed, serve, start }

with Device = SimulatedDisk.new(20_000)

const settings = Settings { reply_room: 100 }
const longest_reply = [u8('r'); 100]

test "all accepted work can finish on a full disk, however slowly" (key_size: u8) {
  var store = Store.create(settings)
  pause = each(0s, 1h, 7h, 30h)
  tickets = fill(edit store, "k".repeat(key_size), at(0s))
  expect tickets.size >= 10
  for n, ticket in tickets {
    store.finish(ticket, longest_reply, at(n * pause))
    if n % 7 == 0 { store = Store.open() }
  }

  expect store.unresolved().is_empty()
}

test "a full disk still answers retries, and has all its room back once they expire" {
  var store = Store.create(settings)
  tickets = fill(edit store, "a", at(0s))
  for ticket in tickets { store.finish(ticket, longest_reply, at(0s)) }
  _ = fill(edit store, "b", at(0s))
  expect ask(edit store, "a0", at(24h)) == longest_reply.utf8_lossy()

  store = Store.open()
  for ticket in store.unresolved() { store.finish(ticket, longest_reply, at(24h)) }
  expect fill(edit store, "a", at(49h)).size == tickets.size
}

test "a reply that doesn't fit leaves its request in progress" {
  var store = Store.create(settings)
  ticket = start(edit store, "a", at(0s))
  expect store.finish(ticket, "r".repeat(20_000), at(0s)) fails :full
  expect ask(edit store, "a", at(0s)) == "in progress"
  store.finish(ticket, "r".repeat(10_000), at(0s))
}

test "a request that's refused for lack of room leaves no trace" {
  var store = Store.create(settings)
  expect store.begin("k".repeat(10_000), "body", at(0s)) fails :full
  serve(edit store, "a", at(0s))
  expect Store.open().unresolved().is_empty()
}

test "the largest settings make a disk full, and don't overflow" {
  var store = Store.create(Settings { retention: 300_000_000h, slice: 1us, reply_room: 1 << 56 })
  expect store.begin("a", "body", at(0s)) fails :full
}

// The disk is too full for this seal unless its generation is dropped too. If a crash could come
// between the two, a clock that had gone back would keep the generation, and the reserve be gone.
test "accepted work can finish after a crash in a full disk's expiry, though the clock goes back" {
  var store = Store.create(settings)
  serve(edit store, "old", at(0s))
  tickets = fill(edit store, "a", at(0s))
  Device.fail_after(each(0..7))
  store.expire(at(25h)) catch :disk_failed(_) {}
  Device.lose_power(each(0..8))

  store = Store.open()
  for ticket in tickets { expect store.finish(ticket, longest_reply, at(23h)) succeeds }
}

test "a move waits while it would leave the reserve short, and is made once work has finished" {
  var store = Store.create(settings)
  for n in 0..2 { serve(edit store, "ahead{n}", at(1000h + n * 2h)) }
  serve(edit store, "old", at(0s))
  tickets = fill(edit store, "a", at(1h))
  expect ask(edit store, "old", at(25h)) == "reply to old"
  for ticket in tickets { store.finish(ticket, longest_reply, at(25h)) }
  expect ask(edit store, "old", at(25h)) == "new"
  for n in 0..2 {
    expect ask(edit store, "ahead{n}", at(25h)) == "reply to ahead{n}"
  }
}

test "accepted work can be released or finished on a full disk, whatever notes it took" {
  var store = Store.create(Settings { reply_room: 0 })
  (pause, note_size, released) = (each(0s, 1h, 7h), each(256, 0), each(2, 1))
  tickets = fill(edit store, "k", at(0s))
  for ticket in tickets {
    store.note(ticket, "n".repeat(note_size), at(0s)) catch :full {}
  }

  for n, ticket in tickets {
    now = at(n * pause)
    if n % released == 0 { store.release(ticket, now) } else { store.finish(ticket, "", now) }
  }

  if each(false, true) { store = Store.open() }
  expect store.unresolved().is_empty()
  if pause > 0s { return }
  for n in 0..tickets.size by 2 {
    expect (ask(edit store, "k{n}", at(0s)) catch :full { "again" }) == "again"
  }
}

test "work can be released on a disk that's full of notes" (key_size: u8, note_size: u8) {
  var store = Store.create(Settings { reply_room: 0 }), tickets = List<Ticket>()
  loop {
    key = "{tickets.size}".pad_end(key_size)
    ticket = start(edit store, key, at(0s)) catch :full { break }
    tickets.push(ticket)
    store.note(ticket, "n".repeat(note_size), at(0s)) catch :full {}
  }

  for n, ticket in tickets { expect store.release(ticket, at(n * 20m)) succeeds }
}

test "a request that a full disk can't offer again stays released" {
  var store = Store.create(Settings { reply_room: 1000 })
  store.release(start(edit store, "a", at(0s)), at(0s))
  tickets = fill(edit store, "b", at(0s))
  expect store.begin("a", "body", at(0s)) fails :full
  expect ask(edit store, "a", at(0s), "other") == "conflict"
  if each(false, true) { store = Store.open() }
  expect not listed(store).has("a")

  // These give back the room for their replies.
  for ticket in tickets[..2] { store.release(ticket, at(0s)) }
  expect ask(edit store, "a", at(0s)) == "again"
}
