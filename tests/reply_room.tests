import ../device { Device }
import ../outcomes { Settings, Store, Ticket }
import ../simulated_disk { SimulatedDisk }
import ./helpers { ask, at, fill, listed, serve, start, take_up }

with Device = SimulatedDisk.new(20_000)

fn finish_each(edit store: Store, tickets: [Ticket], size: Size, now: Moment = at(0s)) {
  for ticket in tickets { expect store.finish(ticket, "r".repeat(size), now) succeeds }
}

test "a changed room outlasts crashes and expiry, and the other settings stay" {
  with Device = SimulatedDisk.new(1 << 20) {
    var store = Store.create()
    expect store.settings() == Settings { retention: 24h, slice: 1h, reply_room: 4096 }
    store.set_reply_room(300)
    changed = Settings { retention: 24h, slice: 1h, reply_room: 300 }
    expect store.settings() == changed
    Device.lose_power(1)
    store = Store.open()

    before = Device.counts
    expect store.settings() == changed
    store.set_reply_room(300)
    expect Device.counts == before

    serve(edit store, "a", at(0s))
    for now in [at(2h), at(30 * 24h)] { store.expire(now) }
    Device.lose_power(1)
    expect Store.open().settings() == changed
  }
}

test "a change takes one write and no reads, and expires nothing" {
  var store = Store.create(Settings { retention: 5s, slice: 1s })
  serve(edit store, "a", at(0s))
  _ = start(edit store, "b", at(0s))
  for size in [0, 5000, 300] {
    before = Device.counts
    store.set_reply_room(size)
    expect Device.counts.reads == before.reads and Device.counts.writes == before.writes + 1
    expect store.settings() == Settings { retention: 5s, slice: 1s, reply_room: size }
  }

  expect ask(edit store, "a", at(0s)) == "reply to a"
}

test "a lower room lets more requests in" {
  with Device = SimulatedDisk.new(20_000) {
    var store = Store.create()
    expect fill(edit store).size == 4
  }

  var store = Store.create()
  store.set_reply_room(1000)
  tickets = List.filled_by(10, n => start(edit store, "k{n}", at(0s)))
  finish_each(edit store, tickets, 1000)
}

test "a changed store takes as many requests as one that was created with that room" {
  (size, count) = each((4096, 241), (300, 1931))
  with Device = SimulatedDisk.new(1 << 20) {
    var store = Store.create(Settings { reply_room: each(300, 4096) })
    store.set_reply_room(size)
    expect fill(edit store).size == count
  }
}

test "a higher room lets fewer requests in, and each can use it" {
  var store = Store.create(Settings { reply_room: 0 })
  serve(edit store, "a", at(0s))
  store.set_reply_room(8000)
  Device.lose_power(1)
  store = Store.open()
  tickets = fill(edit store)
  expect tickets.size == 2
  finish_each(edit store, tickets, 8000)
  expect ask(edit store, "a", at(0s)) == "reply to a"
}

test "a room that's larger than the disk refuses new work until it's lowered" {
  var store = Store.create()
  serve(edit store, "a", at(0s))
  store.set_reply_room(each(65_536, 1 << 56))
  if each(false, true) { store = Store.open() }
  expect store.begin("b", "body", at(0s)) fails :full
  expect ask(edit store, "a", at(0s)) == "reply to a"
  store.set_reply_room(4096)
  expect ask(edit store, "b", at(0s)) == "new"
}

test "a change keeps every reply, release, note and unfinished request" {
  with Device = SimulatedDisk.new(1 << 20) {
    var store = Store.create()
    serve(edit store, "a", at(0s))
    b = start(edit store, "b", at(0s))
    store.note(b, "ch_1", at(0s))
    store.release(start(edit store, "c", at(0s)), at(0s))
    store.abandon(start(edit store, "d", at(0s)))
    store.set_reply_room(8000)
    expect ask(edit store, "b", at(0s)) == "in progress"
    expect listed(store) == ["d"]

    Device.lose_power(1)
    store = Store.open()
    expect ask(edit store, "a", at(0s)) == "reply to a"
    expect listed(store) == ["b: ch_1", "d"]
    expect ask(edit store, "c", at(0s)) == "again"
    finish_each(edit store, [b], 8000)
    expect ask(edit store, "b", at(0s)) == "r".repeat(8000)
  }
}

test "a change that fails happened wholly or not at all, and reopening settles which" {
  with Device = SimulatedDisk.new(1 << 20) {
    var store = Store.create()
    serve(edit store, "a", at(0s))

    // Its calls are a write and a sync.
    Device.fail_after(each(0, 1))
    expect store.set_reply_room(300) fails :disk_failed(_)
    for size in [4096, 300, 1 << 56] { expect store.set_reply_room(size) fails :needs_reopening }
    expect store.settings().reply_room == 4096

    Device.lose_power(each(0..16))
    settled = Store.open().settings().reply_room
    expect settled is 4096 | 300
    Device.lose_power(1)
    store = Store.open()
    expect store.settings().reply_room == settled
    expect ask(edit store, "a", at(0s)) == "reply to a"
  }
}

test "a raise is refused just when the unfinished requests couldn't all have it" {
  var store = Store.create()
  tickets = fill(edit store)
  before = Device.counts
  for size in [8000, 1 << 56] { expect store.set_reply_room(size) fails :full }
  expect Device.counts == before and store.settings().reply_room == 4096

  var size = 4096
  loop {
    store.set_reply_room(size + 1) catch :full { break }
    size += 1
  }

  // A new store takes those four requests with that room, and not with a byte more.
  for (reply_room, count) in [(size, 4), (size + 1, 3)] {
    with Device = SimulatedDisk.new(20_000) {
      var fresh = Store.create(Settings { reply_room })
      expect fill(edit fresh).size == count
    }
  }

  if each(false, true) { store = Store.open() }
  finish_each(edit store, tickets, size)
  store.set_reply_room(8000)
}

test "accepted requests keep their room when it's lowered, through crashes and expiry" {
  var store = Store.create()
  store.release(start(edit store, "again", at(0s)), at(0s))
  first = [start(edit store, "new", at(0s)), take_up(edit store, "again", at(0s))]
  store.set_reply_room(2000)
  second = start(edit store, "second", at(0s))
  store.set_reply_room(100)

  now = at(each(0s, 2h, 30h))
  store.expire(now)
  if each(false, true) {
    Device.lose_power(1)
    store = Store.open()
  }

  last = fill(edit store, now: now)
  expect last.size >= 15
  finish_each(edit store, first, 4096, now)
  finish_each(edit store, [second], 2000, now)
  finish_each(edit store, last, 100, now)
}

test "a request gives back the room that it kept, and is offered again with the present one" {
  var store = Store.create(Settings { reply_room: 16_000 })
  ticket = start(edit store, "a", at(0s))
  store.set_reply_room(4096)
  expect fill(edit store).is_empty()
  store.release(ticket, at(0s))
  _ = take_up(edit store, "a", at(0s))
  if each(false, true) { store = Store.open() }
  expect fill(edit store).size == 3
}

test "lowering the room undoes a raise, even for a request that's still unfinished" {
  var store = Store.create()
  _ = start(edit store, "a", at(0s))
  store.set_reply_room(16_000)
  expect fill(edit store).is_empty()
  store.set_reply_room(4096)
  if each(false, true) { store = Store.open() }
  expect fill(edit store).size == 3
}

test "a full disk's room can be lowered again and again" {
  var store = Store.create()
  tickets = fill(edit store)
  for size in reverse 0..100 { store.set_reply_room(size) }
  _ = fill(edit store, "later")
  store = Store.open()
  finish_each(edit store, tickets, 4096)
}

test "requests from more changes than a root can list all keep their rooms" {
  with Device = SimulatedDisk.new(250_000) {
    var store = Store.create()
    stride = each(1, 37, 99)
    sizes = List.filled_by(100, n => n * stride % 100 * 20)
    var tickets = List<Ticket>()
    for n, size in sizes {
      store.set_reply_room(size)
      tickets.push(start(edit store, "early{n}", at(0s)))
    }

    store.set_reply_room(0)
    if each(false, true) { store = Store.open() }
    last = fill(edit store)
    for n, size in sizes { finish_each(edit store, [tickets[n]], size) }
    finish_each(edit store, last, 0)
  }
}
