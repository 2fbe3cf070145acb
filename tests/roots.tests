// What opening makes of a slot whose root is ruined.

import random
import ../device { Device }
import ../outcomes { Settings, Store }
import ../simulated_disk { SimulatedDisk }
import ../storage/fixtures { zero_slot }
import ../storage/root { copy_size, slot_size }
import ./helpers { ask, at, describe, serve, start, year }

test "losing the root of a large seal doesn't make the requests after it new" {
  with Device = SimulatedDisk.new(5 << 20) {
    var store = Store.create()
    serve(edit store, "sealed", at(0s))
    _ = start(edit store, "k".repeat(500_000), at(0s))
    _ = start(edit store, "l".repeat(600_000), at(0s))
    serve(edit store, "later", at(1h))

    zero_slot(each(0, 1))
    store = Store.open() catch :damaged { return }
    expect ask(edit store, "later", at(1h)) == "reply to later"
  }
}

// With either slot ruined, the key has to get its latest reply, or no answer.
fn expect_no_wrong_answer(disk: SimulatedDisk, key: Str, reply: Str, now: Moment) {
  for slot in [0, 1] {
    with Device = copy disk {
      zero_slot(slot)
      var store = Store.open() catch :damaged { continue }
      expect (ask(edit store, key, now) catch :damaged { continue }) == reply
    }
  }
}

test "losing the root of a drop doesn't hide the records in the room that it freed" {
  var disk = SimulatedDisk.new(4048)
  with Device = edit disk {
    var store = Store.create(Settings { reply_room: 20 })
    for n, size in [1000, 400, 700, 10 * each(0..50)] {
      store.finish(start(edit store, "{n}", at(n * 20h)), "r".repeat(size), at(n * 20h))
    }

    serve(edit store, "later", at(60h))
  }

  expect_no_wrong_answer(disk, "later", "reply to later", at(60h))
}

test "losing a root never gives a wrong answer, whatever it recorded" (seed: Int) {
  set_time_limit(120s)
  var rng = random.new(seed), disk = SimulatedDisk.new(3500), now = at(0s)
  settings = Settings { retention: 3s, slice: 1s, reply_room: 200 }
  var store = with Device = edit disk { Store.create(settings) }
  for n in 0..150 {
    now += rng.below(5) * 1s

    // The replies so far are then stamped ahead.
    if n == 100 { now -= 60s }
    key = "{rng.below(4)}"
    reply = "{n}".pad_end(rng.below(200))
    with Device = edit disk {
      answer = store.begin(key, "body", now) catch :full { continue }
      :new(ticket) = answer else continue
      store.finish(ticket, reply, now)
    }

    expect_no_wrong_answer(disk, key, reply, now)
  }
}

// Crashes in a store's first seal. `left` makes each byte of its slot from the old one and the new.
fn tear_seal(edit disk: SimulatedDisk, left: fn(Int, u8, u8) -> u8) {
  var store = with Device = edit disk { Store.open() }
  before = copy disk.bytes[..slot_size]
  disk.fail_after(3)
  with Device = edit disk { expect store.expire(at(1h)) fails :disk_failed(_) }
  disk.restart()
  torn = List.filled_by(slot_size, n => left(n, before[n], disk.bytes[n]))
  with Device = edit disk { Device.write(0, torn) }
}

// The second crash leaves just the bytes that the first one garbled.
fn tear_two_roots(garbled: [Int], reaches: Size) {
  var disk = SimulatedDisk.new(8000)
  with Device = edit disk {
    var store = Store.create()
    serve(edit store, "a", at(0s))
  }

  tear_seal(edit disk, (n, was, written) => {
    if n >= reaches { was } else if garbled.has(n) { ~written } else { written }
  })

  with Device = edit disk {
    var store = Store.open()
    serve(edit store, "b", at(59m))
  }

  tear_seal(edit disk, (n, was, written) => if garbled.has(n) { written } else { was })
  with Device = edit disk {
    var store = Store.open()
    for key in ["a", "b"] { expect ask(edit store, key, at(1h)) == "reply to {key}" }
  }
}

test "two torn writes of a root don't bring back the first" {
  tear_two_roots([0, copy_size], reaches: slot_size)
}

test "a torn root stays torn, whichever byte it lacks, and however far its write got" {
  set_time_limit(120s)
  lacking = each(0..copy_size)
  tear_two_roots([lacking, copy_size + lacking], reaches: each(copy_size, slot_size))
}

test "opening gives a half-written root its second copy" {
  var disk = SimulatedDisk.new(8000)
  var store = with Device = edit disk { Store.create() }
  with Device = edit disk { serve(edit store, "a", at(0s)) }
  tear_seal(edit disk, (n, was, written) => if n < copy_size { written } else { was })
  store = with Device = edit disk { Store.open() }
  with Device = edit disk { serve(edit store, "b", at(1h)) }

  disk.damage(0)
  store = with Device = edit disk { Store.open() }
  with Device = edit disk { expect ask(edit store, "b", at(1h)) == "reply to b" }
}

test "a power failure doesn't undo the repair of any copy of a root" {
  with Device = SimulatedDisk.new(20_000) {
    var store = Store.create()
    serve(edit store, "a", at(0s))
    Device.damage(20 + copy_size * each(0..4))
    _ = Store.open()
    mended = copy Device.bytes
    Device.lose_power(each(0..100))
    expect Device.bytes == mended
  }
}

test "losing a root doesn't undo a change of the room that a record follows" {
  with Device = SimulatedDisk.new(20_000) {
    var store = Store.create()
    if each(false, true) { serve(edit store, "a", at(0s)) }
    store.set_reply_room(8000)
    if each(false, true) { store = Store.open() }
    _ = start(edit store, "b", at(0s))

    // Only that first record took a second write.
    before = Device.counts.writes
    _ = start(edit store, "c", at(0s))
    expect Device.counts.writes == before + 1

    zero_slot(each(0, 1))
    store = Store.open()
    expect store.settings().reply_room == 8000
    expect ask(edit store, "b", at(0s)) == "unresolved"
  }
}

test "zeroing a root and the start of the ring is reported" {
  with Device = SimulatedDisk.new(1 << 20) {
    var store = Store.create()
    for n in 0..4380 { serve(edit store, "k{n}", at(n * 1m), "r".repeat(300)) }
    Device.write(1024, List.filled(1536, u8(0)))
    expect Store.open() fails :damaged
  }
}

// The last root, in the first slot, is the one that moved the horizon past the first MiB.
fn disk_of_ten_thousand_replies() -> SimulatedDisk {
  var disk = SimulatedDisk.new(8 << 20)
  with Device = edit disk {
    var store = Store.create()
    for n in 0..10_000 { serve(edit store, "k{n}", at(0s), "paid") }
  }

  disk
}

test "damage past a lost root's horizon is reported, before or after the root is mended" {
  with Device = disk_of_ten_thousand_replies() {
    for offset in [0, copy_size] { Device.damage(offset) }
    if each(false, true) { _ = Store.open() }
    Device.damage(1_119_979)
    for _ in 0..2 { expect Store.open() fails :damaged }
  }
}

test "a store that has only lost the root that moved its horizon keeps every reply" {
  with Device = disk_of_ten_thousand_replies() {
    for offset in [0, copy_size] { Device.damage(offset) }
    var store = Store.open()
    for n in 0..10_000 { expect ask(edit store, "k{n}", at(0s)) == "paid" }
  }
}

// Goes on from a ruined root in one of the ways that write no record, and so could hide the loss.
fn carry_on_without_a_record(edit disk: SimulatedDisk, edit rng: random.Rng) {
  if rng.below(2) == 0 { disk.fail_after(rng.below(20)) }
  with Device = edit disk {
    var store = Store.open()
    if rng.below(2) == 0 { store.set_reply_room(10) }
  } catch e {
    expect e is :disk_failed(_) | :damaged
  }

  disk.lose_power(rng.below(1000))
}

test "whatever befell the roots, damage that a record follows changes no finished request" (
  seed: Int,
) {
  set_time_limit(120s)
  var rng = random.new(seed), disk = SimulatedDisk.new(8000), times = List<Duration>()
  settings = Settings { retention: 2s, slice: 1s, reply_room: 20 }
  var store = with Device = edit disk { Store.create(settings) }
  for n in 0..120 {
    now = (times.last() else 0s) + if n % 5 == 0 { (1 + rng.below(3)) * 1s } else { 0s }
    times.push(now)
    with Device = edit disk { serve(edit store, "<{n}>", at(now)) }

    var damaged = copy disk
    with Device = edit damaged {
      var reopened = Store.open()
      _ = start(edit reopened, "last", at(now))
    }

    for _ in 0..=rng.below(2) {
      with Device = edit damaged { zero_slot(rng.below(2)) }
      if rng.below(2) == 0 { break }
      carry_on_without_a_record(edit damaged, edit rng)
    }

    // This is in a recent request's record or just before it, unless the ring's end splits its key.
    key_at = damaged.bytes.find_bytes("<{max(n - rng.below(3), 0)}>") else continue
    damaged.damage(key_at - rng.below(100))
    with Device = edit damaged {
      var opened = Store.open() catch :damaged { continue }
      for earlier, time in times {
        if now - time > settings.retention { continue }
        answer = ask(edit opened, "<{earlier}>", at(now)) catch :damaged { continue }
        expect answer == "reply to <{earlier}>"
      }
    }
  }
}

test "only the first opening after a lost root searches all the free room" {
  with Device = SimulatedDisk.new(8 << 20) {
    var store = Store.create()
    serve(edit store, "a", at(0s))
    zero_slot(each(0, 1))
    _ = Store.open()
    before = Device.counts.reads
    _ = Store.open()
    expect Device.counts.reads - before == 5
  }
}

test "losing the root of a drop doesn't bring back a reused key's earlier outcome" {
  with Device = SimulatedDisk.new(1 << 20) {
    var store = Store.create()
    (first_body, is_released) = each(("body", false), ("body", true), ("other", false))
    :new(first) = store.begin("a", first_body, at(year)) else panic("the store is empty")
    if is_released { store.release(first, at(year)) } else { store.finish(first, "old", at(year)) }
    serve(edit store, "x", at(year + 2h), "paid")
    store.expire(at(year + 25h))
    second = start(edit store, "a", at(0s))
    serve(edit store, "y", at(0s), "paid")

    for offset in [0, copy_size] { Device.damage(offset) }
    store = Store.open()
    store.finish(second, "paid", at(2h))
    for hours in 24..=26 { expect ask(edit store, "a", at(hours * 1h)) == "paid" }
  }
}

// What a key's latest attempt is owed, until a call's time is past the end of its period.
type Promise { body: Text, answer: Text, until: Moment }

// Carries on with either slot ruined, unless opening reports that. The first opening may crash.
fn lose_a_root(edit disk: SimulatedDisk, edit store: Store, edit rng: random.Rng) {
  var damaged = copy disk
  with Device = edit damaged { zero_slot(rng.below(2)) }
  if rng.below(2) == 0 { carry_on_without_a_record(edit damaged, edit rng) }
  store = with Device = edit damaged { Store.open() } catch :damaged { return }
  disk = damaged
}

test "a store that goes on from lost roots gives each key its latest outcome" (seed: Int) {
  set_time_limit(120s)
  var rng = random.new(seed), disk = SimulatedDisk.new(12_000), now = at(0s)
  var promises = Map<Text, Promise>()
  settings = Settings { retention: 3s, slice: 1s, reply_room: 20 }
  var store = with Device = edit disk { Store.create(settings) }
  for n in 0..200 {
    now += rng.below(3) * 1s
    with Device = edit disk { store.expire(now) }
    promises.retain((_, promise) => now <= promise.until)
    if rng.below(6) == 0 { now -= rng.below(30) * 1s }

    (key, body) = ("{rng.below(4)}", "{rng.below(2)}")
    answer = with Device = edit disk { store.begin(key, body, now) }
    if promises.get(key) is some(promise) {
      expect describe(answer) == if body == promise.body { promise.answer } else { "conflict" }
    }

    if rng.below(2) == 0 { lose_a_root(edit disk, edit store, edit rng) }
    :new(ticket) | :again(ticket) = answer else continue
    owed = if rng.below(3) == 0 { "again" } else { "reply {n}" }
    with Device = edit disk {
      if owed == "again" { store.release(ticket, now) } else { store.finish(ticket, owed, now) }
    }

    promises[key] = Promise { body, answer: owed, until: now + settings.retention }
    if rng.below(2) == 0 { lose_a_root(edit disk, edit store, edit rng) }
  }
}

test "a reused key keeps its reply if its earlier one is damaged, as well as the root of its drop" {
  with Device = SimulatedDisk.new(1 << 20) {
    var store = Store.create()
    serve(edit store, "a", at(year), "the earlier reply")
    serve(edit store, "x", at(year + 2h), "paid")
    store.expire(at(year + 25h))
    serve(edit store, "a", at(year + 2h), "paid")

    zero_slot(each(0, 1))
    Device.damage(Device.bytes.find_bytes("the earlier reply") else panic("it's still there"))
    store = Store.open()
    serve(edit store, "y", at(0s), "paid")
    for time in [25h, 50h, year + 26h] { expect ask(edit store, "a", at(time)) == "paid" }
  }
}

test "replies that a lost root had dropped come back until they expire again" {
  (slot, time, answer) = each((0, 3h, "paid"), (0, 25h, "new"), (slot_size, 3h, "new"))
  with Device = SimulatedDisk.new(1 << 20) {
    var store = Store.create()
    serve(edit store, "a", at(0s), "paid")
    serve(edit store, "b", at(2h), "paid")
    store.expire(at(25h))
    for offset in [slot, slot + copy_size] { Device.damage(offset) }
    store = Store.open()
    expect ["a", "b"].map(key => ask(edit store, key, at(time))) == [answer, "paid"]
  }
}

test "a change of the room that no record follows is lost only with both copies of its root" {
  (copies, room) = each((2, 4096), (1, 8000))
  with Device = SimulatedDisk.new(1 << 20) {
    var store = Store.create()
    store.set_reply_room(8000)
    for n in 0..copies { Device.damage(n * copy_size) }
    expect Store.open().settings().reply_room == room
  }
}
