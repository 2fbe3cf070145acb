// Tickets for attempts that the store has lost.

import ../device { Device }
import ../outcomes { Store, Ticket }
import ../simulated_disk { SimulatedDisk }
import ./helpers { ask, at, listed, start }

with Device = SimulatedDisk.new(1 << 20)

test "a lost attempt's ticket is refused for one with another body or time" {
  var store = Store.create()
  backup = copy Device.bytes
  lost = start(edit store, "a", at(0s), "$20")
  if each(false, true) { Device.damage(2088) } else { Device.write(0, backup) }
  store = Store.open()
  (body, began) = each(("$999", at(0s)), ("$20", at(1s)))
  ticket = start(edit store, "a", began, body)

  now = at(1s)
  expect store.note(lost, "ch_1", now) fails :stale_ticket
  expect store.finish(lost, "paid $20", now) fails :stale_ticket
  expect store.release(lost, now) fails :stale_ticket
  expect store.abandon(lost) fails :stale_ticket
  expect ask(edit store, "a", now, body) == "in progress"
  expect listed(Store.open()) == ["a"]

  store.finish(ticket, "paid", now)
  expect ask(edit store, "a", now, body) == "paid"
}
