// Times two days of requests with the default settings, so that the second day runs with a full set
// of generations, and laps the disk. The argument is the number of requests in a day.

import outcomes { Store }
import outcomes/device { Device }
import outcomes/simulated_disk { Counts, SimulatedDisk }

const body = [u8('b'); 200]

// A request's key is as long as a UUID, and its reply begins with its number too.
fn numbered<size>(number: Int) -> [u8; size] {
  var bytes = [u8('-'); size]
  bytes.store_le64(0, u64(number))
  bytes
}

fn serve(edit store: Store, number: Int, now: Moment) {
  :new(ticket) = store.begin(numbered<36>(number), body, now) else panic("it should be new")
  store.finish(ticket, numbered<300>(number), now)
}

fn retry(edit store: Store, number: Int, now: Moment) {
  answer = store.begin(numbered<36>(number), body, now)
  if not (answer is :finished(reply) and reply == numbered<300>(number)) { panic("a wrong reply") }
}

type Start { time: MonotonicTime, counts: Counts }

fn start_timing(disk: SimulatedDisk) -> Start {
  Start { time: Clock.monotonic(), counts: disk.counts }
}

fn report(what: Str, calls: Int, start: Start, disk: SimulatedDisk) {
  micros = F64((Clock.monotonic() - start.time).micros()) / F64(calls)
  reads = F64(disk.counts.reads - start.counts.reads) / F64(calls)
  writes = F64(disk.counts.writes - start.counts.writes) / F64(calls)
  Console.print(
    "{what}: {micros.to_fixed(2)} us, {reads.to_fixed(3)} reads, {writes.to_fixed(3)} writes"
  )
}

fn main() -> u8 {
  [argument] = Env.args() else return usage()
  daily = argument.to_int() else return usage()
  if not (1 <= daily <= 100_000_000) { return usage() }

  var disk = SimulatedDisk.new(daily * 600 + 100_000)
  var store = with Device = edit disk { Store.create() }
  midnight = Moment.epoch()
  for day in 0..2 {
    start = start_timing(disk)
    with Device = edit disk {
      for n in 0..daily {
        serve(edit store, day * daily + n, midnight + day * 24h + (24h / daily) * n)
      }
    }

    report("a new request and its reply, on day {day + 1}", daily, start, disk)
  }

  disk.lose_power(1)
  opening = start_timing(disk)
  store = with Device = edit disk { Store.open() }
  report("opening", 1, opening, disk)

  retrying = start_timing(disk)
  with Device = edit disk {
    for n in 0..daily {
      retry(edit store, daily + n * 1_000_003 % daily, midnight + 48h)
    }
  }

  report("a retry", daily, retrying, disk)

  with Device = edit disk { store.expire(midnight + 50h) }
  expiring = start_timing(disk)
  with Device = edit disk { store.expire(midnight + 100h) }
  report("expiring a day", 1, expiring, disk)
  0
}

fn usage() -> u8 {
  Log.line("usage: bench REQUESTS_IN_A_DAY, from 1 to 100000000")
  2
}
