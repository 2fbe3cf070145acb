import random
import ../device { Device }
import ../outcomes { Settings, Store }
import ../simulated_disk { SimulatedDisk }
import ../storage/journal
import ../storage/root as roots
import ./helpers { ask, at, listed, serve, start, take_up }

// Gives "damaged" for a request that the store refuses to answer.
fn answers_after_opening() -> List<Text> {
  var store = Store.open() catch :damaged { return List.filled(4, "damaged") }
  ["carried", "sealed", "interrupted", "recent"].map(key => {
    ask(edit store, key, at(1h)) catch :damaged { "damaged" }
  })
}

fn damage_each_byte(disk: SimulatedDisk, right: [Text]) {
  with Device = copy disk { expect answers_after_opening() == right }
  for offset in 0..disk.bytes.size {
    var damaged = copy disk
    damaged.damage(offset)
    answers = with Device = edit damaged { answers_after_opening() }
    for n, answer in answers { expect answer == right[n] or answer == "damaged" }
  }
}

test "no damaged byte gives an earlier request a wrong answer" {
  var disk = SimulatedDisk.new(4000)
  with Device = edit disk {
    var store = Store.create(Settings { reply_room: 20 })
    _ = start(edit store, "carried", at(0s))
    serve(edit store, "sealed", at(0s))
    _ = start(edit store, "interrupted", at(1h))
    serve(edit store, "recent", at(1h))

    // Damage to the very last record can't be told from a write that a crash tore.
    _ = start(edit store, "last", at(1h))
  }

  damage_each_byte(disk, ["unresolved", "reply to sealed", "unresolved", "reply to recent"])
}

test "no damaged byte loses a release, or offers a request twice for one" {
  var disk = SimulatedDisk.new(6000)
  with Device = edit disk {
    var store = Store.create(Settings { reply_room: 20 })
    for key in ["carried", "sealed", "interrupted"] {
      store.release(start(edit store, key, at(-2h)), at(-2h))
    }

    store.note(take_up(edit store, "carried", at(0s)), "ch_1", at(0s))
    store.note(take_up(edit store, "interrupted", at(1h)), "ch_2", at(1h))
    store.release(start(edit store, "recent", at(1h)), at(1h))
    _ = start(edit store, "last", at(1h))
  }

  damage_each_byte(disk, ["unresolved", "again", "unresolved", "again"])
}

// Sends the log round its ring, and lets all of those requests expire.
fn lapped_store(laps: Size, further_bytes: Size) -> Store {
  var store = Store.create(Settings { reply_room: 20 })
  sizes = List.filled(2 * laps, Device.size() / 2) + [further_bytes / 2, further_bytes / 2]
  for n, size in sizes {
    now = at((n - sizes.size) * 48h)
    store.finish(start(edit store, "expired", now), "x".repeat(size), now)
  }

  store
}

test "no damaged byte gives a wrong answer on a lapped disk, wherever the ring ends" {
  set_time_limit(120s)
  long_reply = "over a sector ".repeat(45)
  var disk = SimulatedDisk.new(5000)
  with Device = edit disk {
    var store = lapped_store(laps: 2, further_bytes: 200 * each(0..15))
    _ = start(edit store, "carried", at(0s))
    store.finish(start(edit store, "sealed", at(0s)), "1 {long_reply}", at(0s))
    _ = start(edit store, "interrupted", at(1h))
    store.finish(start(edit store, "recent", at(1h)), "2 {long_reply}", at(1h))
    _ = start(edit store, "last", at(1h))
  }

  damage_each_byte(disk, ["unresolved", "1 {long_reply}", "unresolved", "2 {long_reply}"])
}

test "damage to a record of megabytes doesn't end the log, and make the requests after it new" {
  set_time_limit(120s)
  var disk = SimulatedDisk.new(2 << 20)
  with Device = edit disk {
    var store = lapped_store(laps: each(0, 1), further_bytes: 0)
    store.finish(start(edit store, "huge", at(0s)), "r".repeat(1_200_000), at(0s))
    serve(edit store, "later", at(0s))
  }

  // These are the record's header, its fields, its key and the start of its reply.
  key_at = disk.bytes.find_bytes("hugerrrr") else panic("the reply was recorded")
  for offset in key_at - journal.overhead..key_at + 8 {
    disk.damage(offset)
    with Device = edit disk { expect Store.open() fails :damaged }
    disk.damage(offset)
  }
}

test "opening a store that isn't damaged doesn't search all its free room" {
  var disk = SimulatedDisk.new(16 << 20)
  with Device = edit disk {
    var store = Store.create()
    if each(false, true) { serve(edit store, "a", at(0s)) }
  }

  before = disk.counts.reads
  with Device = edit disk { _ = Store.open() }
  expect disk.counts.reads - before == 5
}

test "a store whose first block was wiped isn't taken for a blank disk" {
  with Device = SimulatedDisk.new(100_000) {
    var store = Store.create()
    for n in 0..100 { serve(edit store, "{n}", at(0s)) }
    Device.write(0, List.filled(4096, u8(0)))
    expect Store.open() fails :damaged
    expect Store.create() fails :disk_in_use
  }
}

test "a ruined sector at the start of a large record doesn't make the requests after it new" {
  var disk = SimulatedDisk.new(2 << 20)
  with Device = edit disk {
    var store = Store.create()
    store.finish(start(edit store, "huge", at(0s)), "r".repeat(1_200_000), at(0s))
    serve(edit store, "later", at(0s))
  }

  key_at = disk.bytes.find_bytes("hugerrrr") else panic("the reply was recorded")
  with Device = edit disk {
    Device.write(key_at - key_at % 512, List.filled(512, u8(0)))
    expect Store.open() fails :damaged
  }
}

// Any size up to 2 MiB, with small ones as likely as large ones.
fn random_size(edit rng: random.Rng) -> Size { 1 + rng.below(1 << [6, 12, 21][rng.below(3)]) }

test "a run of damage of any length is reported, if a record outlasts it" {
  set_time_limit(120s)
  var rng = random.new(each(0..12)), disk = SimulatedDisk.new(9 << 20)
  with Device = edit disk {
    var store = Store.create()
    for n in 0..4 {
      store.finish(start(edit store, "{n}", at(0s)), "r".repeat(random_size(edit rng)), at(0s))
      if rng.below(2) == 0 { store = Store.open() }
    }

    _ = start(edit store, "the last key", at(0s))
  }

  last = (disk.bytes.find_bytes("the last key") else panic("it was recorded")) - journal.overhead
  for _ in 0..6 {
    from = min(roots.area_size + random_size(edit rng), last - 1)
    to = max(last + 1 - random_size(edit rng), from + 1)
    ruin = if rng.below(2) == 0 { List.filled(to - from, u8(0)) } else { rng.bytes(to - from) }
    if ruin == disk.bytes[from..to] { continue }
    with Device = copy disk {
      Device.write(from, ruin)
      expect Store.open() fails :damaged
    }
  }
}

test "opening after a torn write doesn't search all the free room" {
  set_time_limit(120s)
  var disk = SimulatedDisk.new(8 << 20)
  var store = with Device = edit disk { Store.create() }
  with Device = edit disk {
    _ = start(edit store, "k".repeat(500 - journal.overhead), at(0s))
  }

  // The next header lies across two sectors.
  disk.fail_after(1)
  with Device = edit disk { expect store.begin("torn", "", at(0s)) fails :disk_failed(_) }
  disk.lose_power(each(0..8))
  before = disk.counts.reads
  with Device = edit disk { _ = Store.open() }
  expect disk.counts.reads - before == 5
}

// Opening searches a MiB at a time, and these sizes move the next header across the first one's
// end.
test "damage is reported when the one header that follows it lies across two reads" {
  set_time_limit(120s)
  with Device = SimulatedDisk.new(8 << 20) {
    var store = Store.create()
    ticket = start(edit store, "a", at(0s))
    store.finish(ticket, "r".repeat(each(1_048_479..=1_048_501)), at(0s))
    _ = start(edit store, "b", at(0s))
    Device.damage(2123)
    expect Store.open() fails :damaged
  }
}

// Taking it for a crash would bring back a request that the change set no room aside for.
test "damage to the last record is reported if a change of the room follows it" {
  with Device = SimulatedDisk.new(20_000) {
    var store = Store.create()
    serve(edit store, "a", at(0s))
    store.set_reply_room(65_536)
    Device.damage(Device.bytes.find_bytes("reply to a") else panic("it was recorded"))
    expect Store.open() fails :damaged
  }
}

test "damage to the last note undoes it, and damage to the one before is reported" {
  with Device = SimulatedDisk.new(1 << 20) {
    var store = Store.create()
    ticket = start(edit store, "a", at(0s))
    for note in ["ch_1", "ch_2"] { store.note(ticket, note, at(0s)) }
    if each(false, true) {
      Device.damage(2270)
      expect listed(Store.open()) == ["a: ch_1"]
    } else {
      Device.damage(2190)
      expect Store.open() fails :damaged
    }
  }
}

test "damage to a summary stops the store from opening, and from being created again" {
  with Device = SimulatedDisk.new(1 << 20) {
    var store = Store.create()
    serve(edit store, "a", at(0s), "paid")
    serve(edit store, "b", at(2h), "paid")
    Device.damage(2228)
    expect Store.open() fails :damaged
    expect Store.create() fails :disk_in_use
  }
}
