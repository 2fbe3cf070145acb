import tasks
import ../device { Device }
import ../outcomes { Answer, Store, Ticket }
import ../simulated_disk { SimulatedDisk }
import ./helpers { at, describe }

shared port Requests = SharedStore { begin, finish, release, set_reply_room }

type SharedStore { disk: SimulatedDisk, store: Store }

fn SharedStore.begin(edit self) -> Answer {
  with Device = edit @disk {
    @store.begin("key", "body", at(0s)) catch _ { panic("no faults") }
  }
}

fn SharedStore.finish(edit self, ticket: Ticket, reply: Str) {
  with Device = edit @disk {
    @store.finish(ticket, reply, at(0s)) catch _ { panic("no faults") }
  }
}

fn SharedStore.release(edit self, ticket: Ticket) {
  with Device = edit @disk {
    @store.release(ticket, at(0s)) catch _ { panic("no faults") }
  }
}

fn SharedStore.set_reply_room(edit self, size: Size) {
  with Device = edit @disk {
    @store.set_reply_room(size) catch _ { panic("no faults") }
  }
}

fn retry_until_finished(caller: Int) -> Text {
  loop {
    match Requests.begin() {
      :new(ticket) => {
        _ = tasks.sleep(5ms)
        Requests.finish(ticket, "done by {caller}")
        return "done by {caller}"
      }
      :in_progress => _ = tasks.sleep(2ms)
      other => return describe(other)
    }
  }
}

test "callers that send a request at the same time all get one caller's reply" {
  simulate(only: [], () => {
    var disk = SimulatedDisk.new(10_000)
    store = with Device = edit disk { Store.create() }
    replies = with Requests = SharedStore { disk, store } {
      tasks.map([1, 2, 3], caller => retry_until_finished(caller))
    }

    expect replies[0].starts_with("done by") and replies.all(reply => reply == replies[0])
  })
}

test "callers that change the room while another's work is in progress still get its reply" {
  simulate(only: [], () => {
    var disk = SimulatedDisk.new(10_000)
    store = with Device = edit disk { Store.create() }
    replies = with Requests = SharedStore { disk, store } {
      tasks.map([0, 1, 2], caller => {
        _ = tasks.sleep(caller * 1ms)
        Requests.set_reply_room([7000, 0, 300][caller])
        retry_until_finished(caller)
      })
    }

    expect replies[0].starts_with("done by") and replies.all(reply => reply == replies[0])
  })
}

// Each caller's first attempt does nothing, and is released. Returns the offers that it got.
fn release_once_and_retry(caller: Int) -> List<Text> {
  var offers = List<Text>()
  loop {
    answer = Requests.begin()
    match answer {
      :new(ticket) | :again(ticket) => {
        offers.push(describe(answer))
        _ = tasks.sleep(5ms)
        if offers.size == 1 {
          Requests.release(ticket)
        } else {
          Requests.finish(ticket, "by {caller}")
        }
      }
      :in_progress => _ = tasks.sleep(2ms)
      else => return offers
    }
  }
}

test "callers that retry at the same time get one offer between them for each release" {
  simulate(only: [], () => {
    var disk = SimulatedDisk.new(10_000)
    store = with Device = edit disk { Store.create() }
    offers = with Requests = SharedStore { disk, store } {
      tasks.map([1, 2, 3], caller => release_once_and_retry(caller))
    }

    all_offers = offers.flat_map(own => copy own)
    expect all_offers.count(offer => offer == "new") == 1
    expect all_offers.count(offer => offer == "again") == offers.count(own => not own.is_empty())
  })
}
