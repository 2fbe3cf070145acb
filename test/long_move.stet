// Times the request that has to move the replies from a clock that was ahead. Tests can't, since
// their time is simulated.

import outcomes { Settings, Store }
import outcomes/device { Device }
import outcomes/simulated_disk { SimulatedDisk }

const year = 365 * 24h

fn at(since_start: Duration) -> Moment { Moment.epoch() + since_start }

fn serve(edit store: Store, key: Str, time: Duration) {
  :new(ticket) = store.begin(key, "b", at(time)) else panic("{key} isn't new")
  store.finish(ticket, "paid", at(time))
}

fn is_paid(edit store: Store, key: Str, time: Duration) -> Bool {
  store.begin(key, "b", at(time)) is :finished(reply) and reply == "paid"
}

fn main() {
  with Device = SimulatedDisk.new(64 << 20) {
    var store = Store.create(Settings { slice: 1s })
    for n in 0..21_600 { serve(edit store, "k{n}", year + n * 1s) }
    serve(edit store, "a", 0s)
    serve(edit store, "b", 2h)

    start = Clock.monotonic()
    serve(edit store, "c", 25h)
    took = Clock.monotonic() - start
    Console.print("moving 21,600 generations took {took}")
    if took >= 1s { panic("that's too long") }

    if store.begin("a", "b", at(25h)) is not :new(_) { panic("a wasn't dropped") }
    if not is_paid(edit store, "b", 25h) { panic("b was lost") }
    store = Store.open()
    for key in ["k0", "k21599"] {
      if not is_paid(edit store, key, year + 24h) { panic("{key} was lost") }
    }
  }
}
