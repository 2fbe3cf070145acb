// Replies that were stamped while the clock was ahead.

import random
import ../device { Device }
import ../outcomes { Settings, Store }
import ../simulated_disk { Counts, SimulatedDisk }
import ../storage/fixtures { FailingReads }
import ../storage/journal
import ../storage/root { area_size }
import ./helpers { ask, at, day, serve, start, year }

with Device = SimulatedDisk.new(1 << 20)

fn long_reply(n: Int) -> Text { "{n}".pad_end(300) }

// Serves one request every 36 seconds, which is a hundred in an hour.
fn serve_traffic(edit store: Store, from: Int, to: Int) {
  for n in from..to { serve(edit store, "k{n}", at(n * 36s), long_reply(n)) }
}

test "one reply that's a year ahead doesn't fill the disk" {
  set_time_limit(120s)
  loses_power = each(false, true)
  with Device = SimulatedDisk.new(each(3_600_000, 1_500_000)) {
    var store = Store.create()
    serve(edit store, "odd", at(year), "paid")
    for n in 0..24_000 by 500 {
      serve_traffic(edit store, n, n + 500)
      if loses_power {
        Device.lose_power(n)
        store = Store.open()
      }
    }

    expect ask(edit store, "odd", at(240h)) == "paid"
    expect ask(edit store, "odd", at(240h), "other") == "conflict"
    expect ask(edit store, "k23999", at(240h)) == long_reply(23_999)
    expect ask(edit store, "k0", at(240h)) == "new"
  }
}

test "a reply is like any other once the clock reaches its time" {
  set_time_limit(120s)
  with Device = SimulatedDisk.new(3_600_000) {
    var store = Store.create()
    serve(edit store, "odd", at(7 * day), "paid")
    serve_traffic(edit store, 0, 19_200)
    expect ask(edit store, "odd", at(8 * day)) == "paid"
    serve_traffic(edit store, 19_200, 24_000)
    expect ask(edit store, "odd", at(240h)) == "new"
  }
}

fn store_with_three_replies() -> Store {
  var store = Store.create()
  serve(edit store, "odd", at(year), "paid")
  serve(edit store, "a", at(0s), "paid")
  serve(edit store, "b", at(2h), "paid")
  store
}

test "a reply that's ahead and those that follow it each last for their own period" {
  var store = store_with_three_replies()
  expect ask(edit store, "a", at(24h)) == "paid"
  expect ask(edit store, "a", at(25h + 1us)) == "new"
  expect ask(edit store, "b", at(25h + 1us)) == "paid"
  Device.lose_power(1)
  store = Store.open()
  expect ask(edit store, "odd", at(year + day)) == "paid"
  expect ask(edit store, "odd", at(year + day + 1h + 1us)) == "new"
}

test "a crash at any point of expiring past a reply that's ahead loses nothing" {
  var store = store_with_three_replies()
  _ = start(edit store, "c", at(2h))
  now = at(25h + 1us)
  calls = each(0..=12)
  Device.fail_after(calls)
  store.expire(now) catch :disk_failed(_) { expect calls < 12 }
  Device.lose_power(each(0..16))
  store = Store.open()
  expect ["odd", "b", "c", "a"].map(key => ask(edit store, key, now))
    == ["paid", "paid", "unresolved", "new"]
}

test "several generations that are ahead hold up nothing" {
  var store = Store.create()
  serve(edit store, "a", at(year), "paid")
  serve(edit store, "b", at(year + 2h), "paid")
  serve(edit store, "c", at(0s), "paid")
  expect ask(edit store, "c", at(25h + 1us)) == "new"
  store = Store.open()
  for key in ["a", "b"] { expect ask(edit store, key, at(year + day)) == "paid" }
}

fn cost_of_ten_days_of_expiry(has_odd_reply: Bool) -> Counts {
  with Device = SimulatedDisk.new(100_000) {
    var store = Store.create(), spent = Counts {}
    if has_odd_reply { serve(edit store, "odd", at(year), "paid") }
    for n in 0..960 {
      before = copy Device.counts
      store.expire(at(n * 15m))
      spent.reads += Device.counts.reads - before.reads
      spent.writes += Device.counts.writes - before.writes
      serve(edit store, "{n}", at(n * 15m), "paid")
    }

    spent
  }
}

test "keeping a reply that's ahead costs a few reads and writes in each period" {
  usual = cost_of_ten_days_of_expiry(has_odd_reply: false)
  keeping = cost_of_ten_days_of_expiry(has_odd_reply: true)
  expect usual.reads == 0 and keeping.reads <= 10 * 2
  expect keeping.writes <= usual.writes + 10 * 2
}

test "expiry reads nothing if the clock is never back by more than a period" (seed: Int) {
  var rng = random.new(seed), latest = 0s
  var store = Store.create(Settings { retention: 10s, slice: [1s, 10s, 30s][rng.below(3)] })
  for n in 0..100 {
    latest += rng.below(6) * 1s
    time = latest - [0s, 1s, 10s][rng.below(3)]
    reads = Device.counts.reads
    store.expire(at(time))
    expect Device.counts.reads == reads
    serve(edit store, "{n}", at(time), "paid")
  }
}

test "expiry waits without reading while there's no room for a copy, and accepted work finishes" {
  with Device = SimulatedDisk.new(30_000) {
    var store = Store.create()
    odd = "r".repeat(15_000)
    serve(edit store, "odd", at(year), odd)
    serve(edit store, "a", at(0s), "paid")
    ticket = start(edit store, "slow", at(0s))
    store.expire(at(25h))

    before = copy Device.counts
    for hours in 25..100 { store.expire(at(hours * 1h)) }
    expect Device.counts == before
    store.finish(ticket, "r".repeat(4096), at(100h))
    expect ask(edit store, "a", at(100h)) == "paid"
    expect ask(edit store, "odd", at(year + day)) == odd
    expect ask(edit store, "a", at(year + day + 1us)) == "new"
  }
}

test "a move keeps the replies of the slice that it ends" {
  var store = store_with_three_replies()
  serve(edit store, "recent", at(day - 1m), "paid")
  expect ask(edit store, "a", at(day + 1m)) == "new"
  store = Store.open()
  for key in ["odd", "b", "recent"] { expect ask(edit store, key, at(day + 1m)) == "paid" }
}

test "a day of replies that are ahead is moved with room for a few hours of them" {
  set_time_limit(120s)
  with Device = SimulatedDisk.new(2_700_000) {
    var store = Store.create()
    for n in 0..2400 {
      serve(edit store, "odd{n}", at(year + n * 36s), long_reply(n))
    }

    serve_traffic(edit store, 0, 10_000)
    store = Store.open()
    for n in 0..2400 {
      expect ask(edit store, "odd{n}", at(year + day)) == long_reply(n)
    }
  }
}

// Copying the large key again would take the reserve, so no generation can be sealed until it
// finishes. Its reply then shares one with the others, and leaves plenty of room.
fn store_with_one_generation_of(times: [Duration], large_key_time: Duration) -> Store {
  var store = Store.create(Settings { reply_room: 20 })
  large = start(edit store, large_key, at(0s))
  tickets = List.filled_by(times.size, n => start(edit store, "{n}", at(0s)))
  for n, ticket in tickets { store.finish(ticket, "paid", at(times[n])) }
  store.finish(large, "paid", at(large_key_time))
  store
}

const large_key = "k".repeat(9000)

test "a reply that's ahead doesn't keep those that share its generation" {
  with Device = SimulatedDisk.new(35_000) {
    ahead = each(30h, year)
    var store = store_with_one_generation_of([ahead, 0s], 5h)
    reopens = each(false, true)
    for hours in each(6, 28)..=29 {
      store.expire(at(hours * 1h))
      if reopens { store = Store.open() }
    }

    expect ask(edit store, large_key, at(29h)) == "paid"
    expect ask(edit store, "1", at(29h + 1us)) == "new"
    expect ask(edit store, large_key, at(29h + 1us)) == "new"
    expect ask(edit store, "0", at(ahead + day)) == "paid"
  }
}

test "a reply whose time has come isn't moved, and so made to wait for later ones" {
  with Device = SimulatedDisk.new(35_000) {
    var store = store_with_one_generation_of([year, 0s, 5h], 0s)
    serve(edit store, "later", at(20h), "paid")
    store.expire(at(25h))
    expect ask(edit store, "2", at(29h + 1us)) == "new"
  }
}

// Asks a copy of the disk, so that a key that's new leaves no trace.
fn is_remembered(disk: SimulatedDisk, key: Str, now: Moment) -> Bool {
  with Device = copy disk {
    var store = Store.open()
    ask(edit store, key, now) == "paid"
  }
}

test "replies of any times in one generation are kept while owed, and wait only for owed ones" (
  hours: [u8; 4],
  reopens: Bool,
) {
  set_time_limit(120s)
  times = [year] + hours.map(hour => Int(hour) * 1h)
  var disk = SimulatedDisk.new(35_000)
  var store = with Device = edit disk { store_with_one_generation_of(times, 0s) }
  for hour in 0..290 by 7 {
    now = hour * 1h
    with Device = edit disk {
      if reopens { store = Store.open() }
      store.expire(at(now))
    }

    // Another call at the same time has nothing to read.
    before = disk.counts
    with Device = edit disk { store.expire(at(now)) }
    expect disk.counts == before

    is_any_in_period = (times + [0s]).any(time => time <= now <= time + day)
    for n, time in times {
      if now <= time + day {
        expect is_remembered(disk, "{n}", at(now))
      } else if not is_any_in_period {
        expect not is_remembered(disk, "{n}", at(now))
      }
    }
  }
}

test "no damaged byte, before a move or after, makes a request new or stops another finishing" {
  set_time_limit(120s)
  var disk = SimulatedDisk.new(4000)
  is_moved = each(false, true)
  var store = with Device = edit disk { Store.create(Settings { reply_room: 20 }) }
  ticket = with Device = edit disk {
    serve(edit store, "odd", at(year), "paid")
    serve(edit store, "a", at(0s), "paid")
    store.expire(at(if is_moved { 25h } else { 1h }))
    start(edit store, "last", at(1h))
  }

  last = (disk.bytes.find_bytes("last") else panic("it was recorded")) - journal.overhead
  for offset in area_size..last {
    with Device = copy disk {
      Device.damage(offset)
      store = Store.open() catch :damaged { continue }
      store.finish(ticket, "paid", at(25h))

      reads = Device.counts.reads
      store.expire(at(25h))
      expect Device.counts.reads == reads
      expect (ask(edit store, "odd", at(25h)) catch :damaged { continue }) == "paid"
    }
  }
}

test "a reply that can't be read for a move stops no other request, and is moved once it can be" {
  var store = store_with_three_replies()
  now = at(25h + 1us)

  // The start of the log can't be read.
  with Device = FailingReads { bad: :starting_between(area_size, area_size + 200) } {
    expect store.expire(now) fails :disk_failed(_)
    serve(edit store, "c", at(25h + 1us), "paid")
    expect ask(edit store, "c", now) == "paid"
    expect store.begin("odd", "body", now) fails :disk_failed(_)
  }

  expect ["a", "odd"].map(key => ask(edit store, key, now)) == ["new", "paid"]
}

test "hundreds of generations are moved in one call, wherever a crash or a bad read stops it" {
  var store = Store.create(Settings { slice: 1s })
  store.release(start(edit store, "released", at(year)), at(year))
  for n in 0..300 {
    serve(edit store, "odd{n}", at(year + n * 1s), "paid")
    if n % 100 == 99 { serve(edit store, "expired{n}", at(0s), "paid") }
  }

  serve(edit store, "recent", at(2h), "paid")
  Device.fail_after(each(0..12) + each(0, 600, 10_000))
  store.expire(at(25h)) catch :disk_failed(_) {}
  Device.lose_power(1)
  store.expire(at(25h)) catch :needs_reopening { store = Store.open() }

  for n in 99..300 by 100 { expect ask(edit store, "expired{n}", at(25h)) == "new" }
  for n in 0..300 { expect ask(edit store, "odd{n}", at(25h)) == "paid" }
  expect ["recent", "released", "released"].map(key => ask(edit store, key, at(25h)))
    == ["paid", "again", "in progress"]
}
