import ../device { Device }
import ../outcomes { Settings, Store }
import ../simulated_disk { SimulatedDisk }
import ../storage/fixtures { FailingReads }
import ./helpers { ask, at, serve, start }

with Device = SimulatedDisk.new(1_000_000)

fn store_with_a_day_of_requests(each_hour: Size) -> Store {
  var store = Store.create(Settings { reply_room: 20 })
  for hour in 0..24 {
    for n in 0..each_hour { serve(edit store, "{hour}-{n}", at(hour * 1h)) }
  }

  store
}

test "a sealed generation's reply is found, usually with two reads" {
  var store = store_with_a_day_of_requests(50)
  if each(false, true) { store = Store.open() }
  reads = Device.counts.reads
  for hour in 0..23 {
    for n in 0..50 {
      expect ask(edit store, "{hour}-{n}", at(23h)) == "reply to {hour}-{n}"
    }
  }

  expect Device.counts.reads - reads <= 23 * 50 * 2 + 40
  expect ask(edit store, "0-0", at(23h), "other") == "conflict"
}

test "at least 97% of new keys need no reads" {
  var store = store_with_a_day_of_requests(50)
  reads = Device.counts.reads
  for n in 0..2000 { _ = start(edit store, "new-{n}", at(23h)) }
  expect Device.counts.reads - reads <= 60
}

test "a request can finish in a later generation than it began in" {
  var store = Store.create()
  slow = start(edit store, "slow", at(0s))
  serve(edit store, "a", at(0s))
  serve(edit store, "b", at(1h))
  expect ask(edit store, "slow", at(2h)) == "in progress"
  store = Store.open()
  expect ask(edit store, "slow", at(2h)) == "unresolved"
  store.finish(slow, "at last", at(2h))
  store = Store.open()
  expect ask(edit store, "slow", at(3h)) == "at last"
}

test "a crash at any point of a seal loses nothing" (seed: Int) {
  var store = Store.create()
  _ = start(edit store, "interrupted", at(0s))
  for n in 0..30 { serve(edit store, "{n}", at(0s)) }
  Device.fail_after(each(0..4))
  expect store.begin("0", "body", at(1h)) fails :disk_failed(_)
  Device.lose_power(seed)
  store = Store.open()
  for n in 0..30 { expect ask(edit store, "{n}", at(1h)) == "reply to {n}" }
  expect ask(edit store, "interrupted", at(1h)) == "unresolved"
}

test "opening fails if the disk stops at any point, and can then be tried again" {
  var store = store_with_a_day_of_requests(1)
  _ = start(edit store, "interrupted", at(23h))
  before = copy Device.counts
  store = Store.open()
  for calls in 0..Device.counts.reads - before.reads + Device.counts.syncs - before.syncs {
    Device.fail_after(calls)
    expect Store.open() fails :disk_failed(_)
    Device.lose_power(calls)
  }

  store = Store.open()
  for hour in 0..24 {
    expect ask(edit store, "{hour}-0", at(23h)) == "reply to {hour}-0"
  }

  expect ask(edit store, "interrupted", at(23h)) == "unresolved"
}

// Only one read fails, so that a later failure can't cover for a store that ignored it.
test "opening never passes over a read that failed" {
  _ = store_with_a_day_of_requests(1)
  before = Device.counts.reads
  _ = Store.open()
  for number in 0..Device.counts.reads - before {
    with Device = FailingReads { bad: :only_number(number) } {
      expect Store.open() fails :disk_failed(_)
    }
  }
}
