// A payment sandbox whose clients retry, and whose power fails in the middle of two charges.

import outcomes { Store, Ticket }
import outcomes/device { Device }
import outcomes/simulated_disk { SimulatedDisk }

// The books have each charge that was made, by its id.
type Sandbox { store: Store, books: Map<Text, Text> = Map(), last_id: Int = 0 }

// Notes a charge's id, so that the books can show later whether it was made.
fn Sandbox.announce(edit self, ticket: Ticket, now: Moment) -> Text {
  @last_id += 1
  id = "ch_{@last_id}"
  @store.note(ticket, id, now)
  id
}

fn Sandbox.pay(edit self, id: Str, body: Str) -> Text {
  @books[id] = "201 charge {id}: {body}"
  @books[id]
}

// Only call this once the workers have stopped, or one could still charge after its release.
fn Sandbox.settle(edit self, now: Moment) {
  for ticket in @store.unresolved() {
    key = ticket.key.utf8_lossy()
    if ticket.note is some(id) and @books.get(id.utf8_lossy()) is some(reply) {
      Console.print("The books have the charge that {key} noted, so it's finished.")
      @store.finish(ticket, reply, now)
    } else {
      Console.print("The books have no charge for {key}, so it's released.")
      @store.release(ticket, now)
    }
  }
}

fn Sandbox.charge(edit self, key: Str, body: Str, now: Moment) {
  response = match @store.begin(key, body, now) {
    :new(ticket) | :again(ticket) => {
      id = @announce(ticket, now)
      reply = @pay(id, body)
      @store.finish(ticket, reply, now)
      reply
    }
    :finished(reply) => "{reply.utf8_lossy()} (replayed)"
    :in_progress => "409 still working on it"
    :conflict => "422 that key was used for something else"
    :unresolved => "503 we're finding out what happened"
  }

  Console.print("{key}, {body} -> {response}")
}

// Begins a request that's never finished, and returns the id that it noted.
fn Sandbox.start(edit self, key: Str, body: Str, now: Moment) -> Text {
  :new(ticket) = @store.begin(key, body, now) else panic("{key} is new")
  @announce(ticket, now)
}

fn main() {
  var disk = SimulatedDisk.new(1 << 20)
  var sandbox = Sandbox { store: with Device = edit disk { Store.create() } }
  now = Clock.now()

  with Device = edit disk {
    sandbox.charge("order-1", "$20", now)
    sandbox.charge("order-1", "$20", now)
    sandbox.charge("order-1", "$25", now)

    // One of these stops just before it charges, and the other just after.
    _ = sandbox.start("order-2", "$5", now)
    id = sandbox.start("order-3", "$8", now)
    _ = sandbox.pay(id, "$8")
    sandbox.charge("order-2", "$5", now)
  }

  Console.print("The power fails.")
  disk.lose_power(1)

  with Device = edit disk {
    sandbox.store = Store.open()
    sandbox.charge("order-1", "$20", now)
    sandbox.charge("order-2", "$5", now)

    later = now + 48h
    Console.print("Two days pass.")
    sandbox.charge("order-1", "$25", later)
    sandbox.charge("order-2", "$5", later)

    sandbox.settle(later)
    sandbox.charge("order-2", "$5", later)
    sandbox.charge("order-2", "$5", later)
    sandbox.charge("order-3", "$8", later)
  }
}
