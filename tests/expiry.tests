import ../device { Device }
import ../outcomes { Settings, Store }
import ../simulated_disk { SimulatedDisk }
import ./helpers { ask, at, serve, start }

with Device = SimulatedDisk.new(100_000)

test "a reply is kept to the last microsecond of its period, counted from when it finished" {
  var store = Store.create()
  store.finish(start(edit store, "a", at(0s)), "paid", at(10h))
  store.expire(at(12h))
  if each(false, true) { store = Store.open() }
  expect ask(edit store, "a", at(34h)) == "paid"
  expect ask(edit store, "a", at(34h), "other") == "conflict"
  expect ask(edit store, "a", at(34h + 1us), "other") == "new"
}

test "generations are dropped with one write and no reads, and stay dropped" {
  var store = Store.create(Settings { reply_room: 20 })
  _ = start(edit store, "running", at(0s))
  for n in 0..300 { serve(edit store, "{n}", at(n * 30s)) }
  store.expire(at(4h))

  before = copy Device.counts
  store.expire(at(27h))
  expect Device.counts.writes == before.writes + 1 and Device.counts.reads == before.reads

  Device.lose_power(1)
  store = Store.open()
  for n in 0..300 { expect ask(edit store, "{n}", at(4h)) == "new" }
}

test "unfinished work outlasts many laps of the disk" {
  var store = Store.create()
  _ = start(edit store, "interrupted", at(0s))
  store = Store.open()
  running = start(edit store, "running", at(0s))
  for n in 0..2000 { serve(edit store, "{n}", at(n * 1h)) }
  expect ask(edit store, "running", at(2000h)) == "in progress"
  store.finish(running, "at last", at(2000h))
  store = Store.open()
  expect ask(edit store, "running", at(2000h)) == "at last"
  expect ask(edit store, "interrupted", at(2000h)) == "unresolved"
}

test "an old ticket can't finish a later request with the same key" {
  var store = Store.create()
  ticket = start(edit store, "a", at(0s))
  store.finish(ticket, "paid", at(0s))
  _ = start(edit store, "a", at(48h))
  expect store.finish(ticket, "paid", at(48h)) fails :stale_ticket
}

test "a clock that goes back expires no earlier reply early" {
  var store = Store.create()
  serve(edit store, "a", at(100h))
  serve(edit store, "b", at(100h - 30m))
  serve(edit store, "c", at(0s))
  expect ask(edit store, "a", at(124h)) == "reply to a"
}

test "the earliest and latest times are handled" {
  var store = Store.create()
  serve(edit store, "a", Moment.from_seconds(-576_460_752_303))
  serve(edit store, "a", Moment.from_seconds(576_460_752_303))
  store = Store.open()
  expect ask(edit store, "a", Moment.from_seconds(-576_460_752_303)) == "reply to a"
}

test "a generation that expires before it was sealed is dropped with one write too" {
  var store = Store.create(Settings { reply_room: 20 })
  for n in 0..300 { serve(edit store, "{n}", at(0s)) }

  before = copy Device.counts
  store.expire(at(48h))
  expect Device.counts.writes - before.writes == 1 and Device.counts.reads == before.reads

  Device.lose_power(1)
  store = Store.open()
  for n in 0..300 { expect ask(edit store, "{n}", at(0s)) == "new" }
}

test "a reply whose own time is behind has its period counted from that time" {
  with Device = SimulatedDisk.new(1 << 20) {
    var store = Store.create()
    store.finish(start(edit store, "a", at(100h)), "paid", at(0s))
    expect ask(edit store, "a", at(100h)) == "new"
  }
}

test "a reply whose own time is behind lasts as long as the one before it in the log" {
  with Device = SimulatedDisk.new(1 << 20) {
    var store = Store.create()
    serve(edit store, "x", at(98h), "paid")
    store.finish(start(edit store, "a", at(100h)), "paid", at(0s))
    expect ask(edit store, "a", at(122h)) == "paid"
    expect ask(edit store, "a", at(122h + 1us)) == "new"
  }
}
