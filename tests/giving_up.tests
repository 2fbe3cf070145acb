import ../device { Device }
import ../outcomes { Store }
import ../simulated_disk { SimulatedDisk }
import ./helpers { ask, at, listed, start }

with Device = SimulatedDisk.new(1 << 20)

test "giving up makes earlier work unresolved without the disk, and its worker can still finish" {
  var store = Store.create()
  a = start(edit store, "a", at(0s))
  b = start(edit store, "b", at(10s))
  _ = start(edit store, "c", at(20s))
  store.note(a, "x", at(0s))

  before = copy Device.counts
  expect store.give_up(at(20s)) == 2
  expect store.give_up(at(20s)) == 0
  expect Device.counts == before
  expect ask(edit store, "a", at(20s)) == "unresolved"
  expect ask(edit store, "c", at(20s)) == "in progress"
  for size in [1, 257] {
    expect store.note(a, "n".repeat(size), at(20s)) fails :unresolved
  }

  expect listed(store) == ["a: x", "b"]

  store.finish(b, "paid", at(20s))
  expect ask(edit store, "b", at(20s)) == "paid"
  expect store.release(b, at(20s)) fails :stale_ticket
  store.release(a, at(20s))
  expect ask(edit store, "a", at(20s)) == "again"
}

test "giving up goes by when work began, and not by its order" {
  var store = Store.create()
  for hours in [5, 1, 9, 2] { _ = start(edit store, "{hours}", at(hours * 1h)) }
  expect store.give_up(at(2h + 1us)) == 2
  expect listed(store) == ["1", "2"]
}
