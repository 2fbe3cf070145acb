// A payment sandbox whose clients retry, and whose power fails in the middle of a charge.

import outcomes { Store }
import outcomes/device { Device }
import outcomes/simulated_disk { SimulatedDisk }

type Sandbox { store: Store, charges: Int = 0 }

fn Sandbox.charge(edit self, key: Str, body: Str, now: Moment) {
  response = match @store.begin(key, body, now) {
    :new(ticket) | :again(ticket) => {
      @charges += 1
      reply = "201 charge {@charges}: {body}"
      @store.finish(ticket, reply, now)
      reply
    }
    :finished(reply) => "{reply.utf8_lossy()} (replayed)"
    :in_progress => "409 still working on it"
    :conflict => "422 that key was used for something else"
    :unresolved => "503 we're finding out what happened"
  }

  Console.print("{key}, {body} -> {response}")
}

fn main() {
  var disk = SimulatedDisk.new(1 << 20)
  now = Clock.now()

  with Device = edit disk {
    var sandbox = Sandbox { store: Store.create() }
    sandbox.charge("order-1", "$20", now)
    sandbox.charge("order-1", "$20", now)
    sandbox.charge("order-1", "$25", now)

    // This one is never finished.
    _ = sandbox.store.begin("order-2", "$5", now)
    sandbox.charge("order-2", "$5", now)
  }

  Console.print("The power fails.")
  disk.lose_power(1)

  with Device = edit disk {
    var sandbox = Sandbox { store: Store.open(), charges: 1 }
    sandbox.charge("order-1", "$20", now)
    sandbox.charge("order-2", "$5", now)

    later = now + 48h
    Console.print("Two days pass.")
    sandbox.charge("order-1", "$25", later)
    sandbox.charge("order-2", "$5", later)

    Console.print("The books show that order-2 was never charged.")
    for ticket in sandbox.store.unresolved() {
      sandbox.store.finish(ticket, "500 not charged, so use a new key", later)
    }

    sandbox.charge("order-2", "$5", later)
  }
}
