import ../device { Device }
import ../outcomes { Store }
import ../simulated_disk { SimulatedDisk }
import ./helpers { ask, at, listed, restart, serve, start }

with Device = SimulatedDisk.new(1 << 20)

const day = 24h
const year = 365 * day

test "interrupted work is settled from its note, and its retry is a fresh attempt" {
  var store = Store.create()
  first = start(edit store, "a", at(0s))
  b = start(edit store, "b", at(0s))
  _ = start(edit store, "c", at(0s))
  for note in ["ch_1", "ch_2"] { store.note(first, note, at(0s)) }
  store.note(b, "", at(0s))
  expect store.note(first, "n".repeat(257), at(0s)) fails :note_too_long

  now = at(30 * day)
  Device.lose_power(1)
  store = Store.open()
  store.expire(now)
  Device.lose_power(1)
  store = Store.open()
  expect listed(store) == ["a: ch_2", "b: ", "c"]

  second = store.unresolved()[0]
  store.release(second, now)
  Device.lose_power(1)
  store = Store.open()
  expect listed(store) == ["b: ", "c"]
  expect ask(edit store, "a", now, "other") == "conflict"
  expect ask(edit store, "a", now) == "again"
  expect ask(edit store, "a", now) == "in progress"
  for ticket in [first, second] {
    expect store.finish(ticket, "paid", now) fails :stale_ticket
    expect store.note(ticket, "ch_3", now) fails :stale_ticket
    expect store.abandon(ticket) fails :stale_ticket
    expect store.release(ticket, now) fails :stale_ticket
  }

  Device.lose_power(1)
  store = Store.open()
  expect listed(store) == ["b: ", "c", "a"] and store.unresolved()[2].began == now
}

test "a release lasts for a period, and can follow another" {
  var store = Store.create()
  for key in ["a", "b"] { store.release(start(edit store, key, at(0s)), at(0s)) }
  store.release(restart(edit store, "a", at(day)), at(day))
  now = at(25h + 1us)
  expect ask(edit store, "b", now, "other") == "new"
  store.finish(restart(edit store, "a", now), "paid", now)
  Device.lose_power(1)
  store = Store.open()
  expect ask(edit store, "a", now + day) == "paid"
}

test "a release that was ahead and has been taken up neither comes back nor holds up expiry" {
  var store = Store.create()
  store.release(start(edit store, "a", at(0s)), at(year))
  serve(edit store, "x", at(0s))
  store.finish(restart(edit store, "a", at(10h)), "paid", at(10h))
  expect ask(edit store, "x", at(25h + 1us)) == "new"
  expect ask(edit store, "a", at(34h)) == "paid"
  Device.lose_power(1)
  store = Store.open()
  expect ask(edit store, "a", at(34h)) == "paid"
  expect ask(edit store, "a", at(35h + 1us), "other") == "new"
}

test "a release takes one write, one sync and no reads" {
  var store = Store.create()
  ticket = start(edit store, "a", at(0s))
  before = copy Device.counts
  store.release(ticket, at(0s))
  expect Device.counts.reads == before.reads
  expect Device.counts.writes == before.writes + 1 and Device.counts.syncs == before.syncs + 1
}
