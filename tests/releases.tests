import ../device { Device }
import ../outcomes { Settings, Store }
import ../simulated_disk { SimulatedDisk }
import ./helpers { ask, at, day, listed, serve, start, take_up, year }

with Device = SimulatedDisk.new(1 << 20)

test "interrupted work is settled from its note, and its retry is a fresh attempt" {
  var store = Store.create()
  first = start(edit store, "a", at(0s))
  b = start(edit store, "b", at(0s))
  _ = start(edit store, "c", at(0s))
  for note in ["ch_1", "ch_2"] { store.note(first, note, at(0s)) }
  store.note(b, "", at(0s))
  expect store.note(first, "n".repeat(257), at(0s)) fails :note_too_long

  now = at(30 * day)
  Device.lose_power(1)
  store = Store.open()
  store.expire(now)
  Device.lose_power(1)
  store = Store.open()
  expect listed(store) == ["a: ch_2", "b: ", "c"]

  second = store.unresolved()[0]
  store.release(second, now)
  Device.lose_power(1)
  store = Store.open()
  expect listed(store) == ["b: ", "c"]
  expect ask(edit store, "a", now, "other") == "conflict"
  expect ask(edit store, "a", now) == "again"
  expect ask(edit store, "a", now) == "in progress"
  for ticket in [first, second] {
    expect store.finish(ticket, "paid", now) fails :stale_ticket
    expect store.note(ticket, "ch_3", now) fails :stale_ticket
    expect store.abandon(ticket) fails :stale_ticket
    expect store.release(ticket, now) fails :stale_ticket
  }

  Device.lose_power(1)
  store = Store.open()
  expect listed(store) == ["b: ", "c", "a"] and store.unresolved()[2].began == now
}

test "a release lasts for a period, and can follow another" {
  var store = Store.create()
  for key in ["a", "b"] { store.release(start(edit store, key, at(0s)), at(0s)) }
  store.release(take_up(edit store, "a", at(day)), at(day))
  now = at(25h + 1us)
  expect ask(edit store, "b", now, "other") == "new"
  store.finish(take_up(edit store, "a", now), "paid", now)
  Device.lose_power(1)
  store = Store.open()
  expect ask(edit store, "a", now + day) == "paid"
}

test "a release that was ahead and has been taken up neither comes back nor holds up expiry" {
  var store = Store.create()
  store.release(start(edit store, "a", at(0s)), at(year))
  serve(edit store, "x", at(0s))
  store.finish(take_up(edit store, "a", at(10h)), "paid", at(10h))
  expect ask(edit store, "x", at(25h + 1us)) == "new"
  expect ask(edit store, "a", at(34h)) == "paid"
  Device.lose_power(1)
  store = Store.open()
  expect ask(edit store, "a", at(34h)) == "paid"
  expect ask(edit store, "a", at(35h + 1us), "other") == "new"
}

test "a release takes one write, one sync and no reads" {
  var store = Store.create()
  ticket = start(edit store, "a", at(0s))
  before = copy Device.counts
  store.release(ticket, at(0s))
  expect Device.counts.reads == before.reads
  expect Device.counts.writes == before.writes + 1 and Device.counts.syncs == before.syncs + 1
}

fn release(edit store: Store, key: Str, now: Moment) {
  store.release(start(edit store, key, now), now)
}

test "a release that's ahead is moved, and is taken up once wherever it is" {
  var store = Store.create()
  release(edit store, "a", at(year))
  reopens = each(false, true)
  taken_up_on = each(0..4)
  for n in 0..8 {
    if n == taken_up_on { _ = take_up(edit store, "a", at(n * 13h)) }
    serve(edit store, "{n}", at(n * 13h))
    if reopens { store = Store.open() }
  }

  store = Store.open()
  expect ask(edit store, "0", at(104h)) == "new"
  expect ask(edit store, "a", at(104h)) == "unresolved"
}

test "a move leaves behind a release that was taken up, and keeps its neighbors" {
  var store = Store.create()
  for key in ["a", "b"] { release(edit store, key, at(year)) }
  serve(edit store, "c", at(year))
  store.finish(take_up(edit store, "a", at(0s)), "paid", at(0s))
  store.expire(at(each(0s, 2h, 25h)))
  if each(false, true) { store = Store.open() }
  expect ["a", "b", "c"].map(key => ask(edit store, key, at(25h))) == ["new", "again", "reply to c"]
}

test "a release whose time has come holds up later replies only until it's taken up" {
  var store = Store.create()
  serve(edit store, "before", at(-1h))
  release(edit store, "a", at(20h))
  serve(edit store, "x", at(0s))
  expect ask(edit store, "x", at(25h)) == "reply to x"
  _ = take_up(edit store, "a", at(25h))
  if each(false, true) { store = Store.open() }
  expect ask(edit store, "x", at(25h)) == "new"
}

// The large key leaves no room for a seal, so all of these share a generation.
test "a move that waits for a release's period to end is made once that's taken up" {
  with Device = SimulatedDisk.new(35_000) {
    var store = Store.create(Settings { reply_room: 20 })
    large = start(edit store, "k".repeat(9000), at(0s))
    tickets = ["ahead", "a", "x"].map(key => start(edit store, key, at(0s)))
    store.finish(tickets[0], "paid", at(year))
    store.release(tickets[1], at(20h))
    store.finish(tickets[2], "paid", at(0s))
    store.finish(large, "paid", at(0s))
    expect ask(edit store, "x", at(25h)) == "paid"
    _ = take_up(edit store, "a", at(25h))
    expect ["x", "ahead"].map(key => ask(edit store, key, at(25h))) == ["new", "paid"]
  }
}

test "a key that's released over and over is still found with one read" {
  var store = Store.create()
  release(edit store, "a", at(0s))
  reads = Device.counts.reads
  for _ in 0..1000 { store.release(take_up(edit store, "a", at(0s)), at(0s)) }
  expect Device.counts.reads - reads == 1000
}

test "releases that nobody takes up don't fill the disk" {
  set_time_limit(120s)
  with Device = SimulatedDisk.new(each(3_600_000, 1_500_000)) {
    var store = Store.create()
    released = each(50, 1)
    for n in 0..24_000 {
      now = at(n * 36s)
      ticket = start(edit store, "k{n}", now)
      if n % released == 0 {
        store.release(ticket, now)
      } else {
        store.finish(ticket, [u8('r'); 300], now)
      }
    }

    Device.lose_power(1)
    expect Store.open().unresolved().is_empty()
  }
}

test "a note, a release or a fresh attempt that fails happened wholly or not at all" {
  var store = Store.create()
  serve(edit store, "x", at(0s))
  ticket = start(edit store, "a", at(0s))
  store.note(ticket, "one", at(0s))

  now = at(25h + 1us)
  calls = each(0..=24)
  Device.fail_after(calls)
  var possible: List<Text> = ["a: one", "a: two"]
  {
    store.note(ticket, "two", at(2h))
    possible = ["a: two", "again"]
    store.release(ticket, at(4h))
    possible = ["again", "a"]
    _ = take_up(edit store, "a", now)
    possible = ["a"]
  } catch :disk_failed(_) {
    expect calls < 24
  }

  Device.lose_power(each(0..16))
  store = Store.open()
  if listed(store).first() is some(shown) {
    expect possible.has(shown) and ask(edit store, "a", now) == "unresolved"
  } else {
    expect possible.has("again") and ask(edit store, "a", now) == "again"
  }
}

test "after a failed write, no note or release is taken until the store is opened again" {
  var store = Store.create()
  ticket = start(edit store, "a", at(0s))
  Device.fail_after(0)
  expect store.note(ticket, "ch_1", at(0s)) fails :disk_failed(_)
  Device.restart()
  expect store.note(ticket, "ch_1", at(0s)) fails :needs_reopening
  expect store.release(ticket, at(0s)) fails :needs_reopening
}
