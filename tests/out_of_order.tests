// Calls whose times are out of order, by no more than a retention period.

import ../device { Device }
import ../outcomes { Settings, Store, Ticket }
import ../simulated_disk { SimulatedDisk }
import ./helpers { ask, at, pay, start }

test "workers that finish with the time that they began with don't fill the disk" {
  set_time_limit(120s)
  (slice, pause, workers) = each((1m, 1s, 90), (1s, 10ms, 200))
  takes_notes = each(false, true)
  with Device = SimulatedDisk.new(64 << 20) {
    var store = Store.create(Settings { slice }), running = Deque<Ticket>()
    for n in 0..100_000 {
      ticket = start(edit store, n.zero_pad(36), at(n * pause))
      if takes_notes { store.note(ticket, "ch_1", ticket.began) }
      running.push_back(ticket)
      if running.size == workers and running.pop_front() is some(oldest) {
        store.finish(oldest, "paid", oldest.began)
      }
    }
  }
}

test "two callers whose clocks differ take no more writes than one" {
  set_time_limit(120s)
  apart = each(1h + 1s, 23h)
  with Device = SimulatedDisk.new(64 << 20) {
    var store = Store.create()
    for n in 0..20_000 { pay(edit store, "k{n}", n * 100ms + (n % 2) * apart) }
    expect Device.counts.writes <= 41_000
  }
}

test "replies still expire while two callers' clocks differ" {
  set_time_limit(120s)
  reply = "r".repeat(300)
  with Device = SimulatedDisk.new(1_600_000) {
    var store = Store.create()
    for n in 0..24_000 { pay(edit store, "k{n}", n * 36s + (n % 2) * 2h, reply) }
    Device.lose_power(1)
    store = Store.open()
    expect ask(edit store, "k21800", at(242h)) == reply
    expect ask(edit store, "k0", at(242h)) == "new"
  }
}
