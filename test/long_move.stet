// Times the request that has to move the replies from a clock that was ahead. Tests can't, since
// their time is simulated.

import outcomes { Settings, Store }
import outcomes/device { Device }
import outcomes/simulated_disk { SimulatedDisk }

const year = 365 * 24h

fn at(since_start: Duration) -> Moment { Moment.epoch() + since_start }

fn serve(edit store: Store, key: Str, time: Duration) {
  :new(ticket) = store.begin(key, "b", at(time)) else panic("{key} isn't new")
  store.finish(ticket, "paid", at(time))
}

fn is_paid(edit store: Store, key: Str, time: Duration) -> Bool {
  store.begin(key, "b", at(time)) is :finished(reply) and reply == "paid"
}

fn check_quarter_day_ahead() {
  with Device = SimulatedDisk.new(64 << 20) {
    var store = Store.create(Settings { slice: 1s })
    for n in 0..21_600 { serve(edit store, "k{n}", year + n * 1s) }
    serve(edit store, "a", 0s)
    serve(edit store, "b", 2h)

    start = Clock.monotonic()
    serve(edit store, "c", 25h)
    took = Clock.monotonic() - start
    Console.print("moving 21,600 generations took {took}")
    if took >= 1s { panic("that's too long") }

    if store.begin("a", "b", at(25h)) is not :new(_) { panic("a wasn't dropped") }
    if not is_paid(edit store, "b", 25h) { panic("b was lost") }
    store = Store.open()
    for key in ["k0", "k21599"] {
      if not is_paid(edit store, key, year + 24h) { panic("{key} was lost") }
    }
  }
}

// What the clock left behind while it was ahead. Each has a generation a second, apart from one.
type Backlog = replies | releases | replies_between_expired_ones | one_generation

fn disk_with(backlog: Backlog, count: Size) -> SimulatedDisk {
  var disk = SimulatedDisk.new(20_000 + 1200 * count)
  with Device = edit disk {
    var store = Store.create(Settings { slice: 1s })
    for n in 0..count {
      time = year + if backlog == :one_generation { 0s } else { n * 1s }
      :new(ticket) = store.begin("k{n}", "b", at(time)) else panic("each key is new")
      if backlog == :releases {
        store.release(ticket, at(time))
      } else {
        store.finish(ticket, "paid", at(time))
      }

      if backlog == :replies_between_expired_ones { serve(edit store, "e{n}", 0s) }
    }

    serve(edit store, "a", 0s)
    serve(edit store, "b", 2h)
  }

  disk
}

// Takes the best of a few tries, since the machine may be busy.
fn nanos_for_each(backlog: Backlog, count: Size) -> Int {
  disk = disk_with(backlog, count)
  tries = List.filled_by(5, _ => with Device = copy disk {
    var store = Store.open()
    start = Clock.monotonic()
    store.expire(at(25h))
    took = Clock.monotonic() - start
    if is_paid(edit store, "a", 25h) { panic("the moves weren't made") }
    took.micros() * 1000 / count
  })

  tries.min() else panic("there were tries")
}

// If the time grew as the square, each of twenty times as many would take twenty times as long.
fn check_growth(backlog: Backlog) {
  (few, many) = (nanos_for_each(backlog, 1000), nanos_for_each(backlog, 20_000))
  Console.print("{backlog.name}: {few} ns for each of 1,000, and {many} ns for each of 20,000")
  if many > 5 * few { panic("the time grows faster than the work") }
}

fn main() {
  for backlog in Backlog.all { check_growth(backlog) }
  check_quarter_day_ahead()
}
