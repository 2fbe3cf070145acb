import random
import ./device { Device }
import ./simulated_disk { SimulatedDisk }
import ./storage/fixtures { FailingReads }

with Device = SimulatedDisk.new(100_000)

test "a store's secret is the 16 bytes that it drew" {
  drawn = random.new(1).bytes(16)
  Random.bytes.answer_next(drawn)
  _ = Store.create()
  expect Store.open().volume.root.secret[..] == drawn
}

// Nobody can find two keys with the same hash, so this gives them one.
test "keys with the same hash keep their own replies" {
  var store = Store.create()
  now = Moment.epoch()
  for key in ["a", "b"] {
    record = Record { key, fingerprint: [u8(0); 32], time: now, kind: :reply(key) }
    store.current.add(Entry { hash: 7, extent: journal.append(edit store.volume, record) }, record)
  }

  if each(false, true) { store.seal(now) }
  for key in ["a", "b"] {
    expect store.recall(key, 7) is some(found) and found.record().kind == :reply(key)
  }

  expect store.recall("c", 7) is none
}

test "a seal takes exactly the room that was worked out for it" (replies: u8, keys: Set<[u8; 2]>) {
  var store = Store.create(Settings { reply_room: 0 })
  now = Moment.epoch()
  for key in keys {
    :new(ticket) = store.begin(key, "", now) else panic("each key is new")
    if key[0] % 2 == 0 { store.note(ticket, "n".repeat(key[1]), now) }
  }

  for n in 0..=Int(replies) {
    :new(ticket) = store.begin("key {n}", "", now) else continue
    if n % 5 == 4 { store.release(ticket, now) } else { store.finish(ticket, "", now) }
  }

  expected = store.volume.tail + store.size_to_end_generation(now)
  store.seal(now)
  expect store.volume.tail == expected
}

// All that a store knows, apart from which requests are running and whether a write has failed.
type Snapshot {
  root: Root,
  tail: Size,
  unfinished: Unfinished,
  current: Current,
  sealed: List<Sealed>,
}

fn Store.snapshot(self) -> Snapshot {
  var unfinished = copy @unfinished
  for key, _ in @unfinished.by_key { unfinished.abandon(key) }
  Snapshot {
    root: @volume.root,
    tail: @volume.tail,
    unfinished,
    current: @current,
    sealed: @sealed(),
  }
}

// Opening can't tell a root that was torn from one that was lost, and writes another in its place.
fn Snapshot.with_root_replaced(self) -> Snapshot {
  root = Root { ..@root, sequence: @root.sequence + 1, horizon: max(@root.horizon, @tail) }
  Snapshot { ..self, root }
}

// What a call does to a request that's unfinished. Any other is begun.
type Sequel = finish | release | note

// If it has a `new_room`, it only sets that.
type Call { key: Text, now: Moment, sequel: Sequel, new_room: Size? }

fn Store.make(edit self, call: Call) {
  Call { key, now, sequel, new_room } = call
  if new_room is some(size) {
    @set_reply_room(size) catch :full {}
    return
  }

  ticket = @unresolved().first_where(listed => listed.key == key.bytes) else {
    _ = @begin(key, "body", now) catch :full { return }
    return
  }

  match sequel {
    :finish => {
      room = max(@settings().reply_room, @unfinished.by_key[key.bytes].room)
      @finish(ticket, "r".repeat(room), now)
    }
    :release => @release(ticket, now)
    :note => {
      // Opening made it unresolved.
      @unfinished.add(key, Intention { ..@unfinished.by_key[key.bytes], is_running: true })
      @note(ticket, "at {now}", now) catch :full { return }
    }
  }
}

// A call whose move can't read goes on without it, and so is about to hold states that no other run
// reaches: one when it has moved the horizon, and one at its end.
fn states_without_move(disk: SimulatedDisk, call: Call, reads: Int) -> List<Snapshot> {
  [false, true].map(goes_to_end => with Device = copy disk {
    var store = Store.open()
    with Device = FailingReads { bad: :from_number(reads) } {
      if goes_to_end {
        store.make(call) catch :disk_failed(_) {}
      } else {
        store.expire_before_request(call.now)
        store.volume.prepare_for_record()
      }
    }

    store.snapshot()
  })
}

// Cuts the power at each of a call's disk calls in turn, and returns the disks that this leaves.
fn crash_everywhere(disk: SimulatedDisk, call: Call, seed: Int) -> List<SimulatedDisk> {
  var disks = List<SimulatedDisk>(), held = List<Snapshot>()
  var recovered = List<(Snapshot, Bool)>()
  var has_failed = true
  while has_failed {
    var crashed = copy disk
    var store = with Device = edit crashed { Store.open() }
    reads_before = crashed.counts.reads
    crashed.fail_after(disks.size)
    has_failed = false
    with Device = edit crashed { store.make(call) } catch :disk_failed(_) { has_failed = true }

    if has_failed and ahead.find_held_up(store.sealed(), store.settings(), call.now) is not none {
      held.extend(states_without_move(disk, call, crashed.counts.reads - reads_before))
    }

    crashed.lose_power(seed)

    was_torn = with Device = edit crashed { volumes.open().may_have_lost_root }
    opened = with Device = edit crashed { Store.open() }
    expect opened.load().reserve(opened.volume.root.settings) <= opened.volume.room()
    expect store.volume.is_in_doubt or opened.snapshot() == store.snapshot()
    held.push(store.snapshot())
    recovered.push((opened.snapshot(), was_torn))
    disks.push(crashed)
  }

  for (snapshot, was_torn) in recovered {
    expect held.any(one => snapshot == if was_torn { one.with_root_replaced() } else { one })
  }

  disks
}

fn crash_in_each_call(seed: Int, settles: Bool, changes_room: Bool = false) {
  var rng = random.new(seed), disk = SimulatedDisk.new(3500), now = Moment.epoch()
  with Device = edit disk {
    _ = Store.create(Settings { retention: 5s, slice: 2s, reply_room: 100 })
  }

  for step in 0..80 {
    now += (rng.below(8) - 2) * 1s

    // The replies so far are then stamped ahead.
    if step == 40 { now -= rng.below(100) * 1s }
    sequel = if settles { Sequel.all[rng.below(3)] } else { :finish }
    new_room = if changes_room and rng.below(3) == 0 { some(rng.below(400)) } else { none }
    call = Call { key: "{rng.below(8)}", now, sequel, new_room }
    disks = crash_everywhere(disk, call, rng.below(1000))
    disk = if rng.below(2) == 0 { disks[disks.size - 1] } else { disks[rng.below(disks.size)] }
  }
}

// The claims go from one call to the next. This is what carries them across a crash.
test "opening rebuilds a state that the store held, or was about to, with its reserve" (seed: Int) {
  set_time_limit(120s)
  crash_in_each_call(seed, settles: each(false, true))
}

test "opening rebuilds each request's room too, as the store's changes" (seed: Int) {
  set_time_limit(120s)
  crash_in_each_call(seed, settles: true, changes_room: true)
}

test "a crash can keep what a call wrote after its move couldn't read" {
  crash_in_each_call(234_881_027, settles: false)
}
