// Calls whose times are out of order, by no more than a retention period.

import random
import ../device { Device }
import ../outcomes { Settings, Store, Ticket }
import ../simulated_disk { SimulatedDisk }
import ./helpers { ask, at, serve, start }

test "workers that finish with the time that they began with don't fill the disk" {
  set_time_limit(120s)
  (slice, pause, workers) = each((1m, 1s, 90), (1s, 10ms, 200))
  takes_notes = each(false, true)
  with Device = SimulatedDisk.new(64 << 20) {
    var store = Store.create(Settings { slice }), running = Deque<Ticket>()
    for n in 0..100_000 {
      ticket = start(edit store, n.zero_pad(36), at(n * pause))
      if takes_notes { store.note(ticket, "ch_1", ticket.began) }
      running.push_back(ticket)
      if running.size == workers and running.pop_front() is some(oldest) {
        expect store.finish(oldest, "paid", oldest.began) succeeds
      }
    }
  }
}

test "two callers whose clocks differ take no more writes than one" {
  set_time_limit(120s)
  apart = each(1h + 1s, 23h)
  with Device = SimulatedDisk.new(64 << 20) {
    var store = Store.create()
    for n in 0..20_000 {
      serve(edit store, "k{n}", at(n * 100ms + (n % 2) * apart), "paid")
    }

    expect Device.counts.writes <= 41_000
  }
}

test "replies still expire while two callers' clocks differ" {
  set_time_limit(120s)
  reply = "r".repeat(300)
  with Device = SimulatedDisk.new(1_600_000) {
    var store = Store.create()
    for n in 0..24_000 { serve(edit store, "k{n}", at(n * 36s + (n % 2) * 2h), reply) }
    Device.lose_power(1)
    store = Store.open()
    expect ask(edit store, "k21800", at(242h)) == reply
    expect ask(edit store, "k0", at(242h)) == "new"
  }
}

const settings = Settings { retention: 100s, slice: 10s, reply_room: 20 }
const call_count = 600

// Each caller's clock is behind by its own amount, or each call's time is.
fn random_lags(edit rng: random.Rng, most: Int) -> List<Duration> {
  clocks = [0, most] + List.filled_by([0, 1, call_count][rng.below(3)], _ => rng.below(most + 1))
  List.filled_by(call_count, _ => clocks[rng.below(clocks.size)] * 1s)
}

// Makes a call each second, with a time that's behind by its lag, and returns how many writes they
// took. The disk only has room for the replies to be kept for the greatest lag longer.
fn writes_for(lags: [Duration], seed: Int, has_idle_leader: Bool, reopens: Bool) -> Int {
  most = lags.max() else panic("there are calls")
  with Device = SimulatedDisk.new(10_000 + 260 * (settings.retention + most).seconds()) {
    var rng = random.new(seed), store = Store.create(settings)
    for n in 0..10 { _ = start(edit store, "unresolved {n}", at(-most)) }
    for n, lag in lags {
      if reopens { store = Store.open() }
      (key, now) = ("{n}", at(n * 1s - lag))
      match rng.below(4) {
        0 => expect ask(edit store, "unresolved 0", now, "other") == "conflict"
        1 => store.release(start(edit store, key, now), now)
        _ if has_idle_leader and n % 2 == 0 => store.expire(at(n * 1s))
        else => {
          ticket = start(edit store, key, now)
          store.note(ticket, "", now)
          store.finish(ticket, "paid", now)
        }
      }
    }

    Device.counts.writes
  }
}

test "times that are out of order by up to a period take about the writes and room of others" (
  seed: Int,
  has_idle_leader: Bool,
  reopens: Bool,
) {
  set_time_limit(120s)
  var rng = random.new(seed)
  most = [10, 100, rng.below(101)][rng.below(3)]

  // An idle leader is the only one with the present time, and it never records anything.
  lags = if has_idle_leader {
    List.filled(call_count, most * 1s)
  } else {
    random_lags(edit rng, most)
  }

  in_order = writes_for(List.filled(call_count, 0s), seed, has_idle_leader, reopens)
  expect writes_for(lags, seed, has_idle_leader, reopens) <= in_order + in_order / 10
}

test "one call that's ahead by less than a period keeps the next replies that much longer" {
  (has_call_ahead, last) = each((true, 44h + 30m), (false, 24h + 1s))
  with Device = SimulatedDisk.new(1 << 20) {
    var store = Store.create()
    serve(edit store, "x", at(0s), "paid")
    if has_call_ahead { store.expire(at(20h)) }
    serve(edit store, "a", at(1s), "paid")
    serve(edit store, "b", at(20h + 30m), "paid")
    expect ask(edit store, "a", at(last)) == "paid"
    expect ask(edit store, "a", at(last + 1us)) == "new"
  }
}
