import tasks
import ../device { Device }
import ../outcomes { Answer, Store, Ticket }
import ../simulated_disk { SimulatedDisk }
import ./helpers { at, describe }

shared port Requests = SharedStore { begin, finish }

type SharedStore { disk: SimulatedDisk, store: Store }

fn SharedStore.begin(edit self) -> Answer {
  with Device = edit @disk {
    @store.begin("key", "body", at(0s)) catch _ { panic("no faults") }
  }
}

fn SharedStore.finish(edit self, ticket: Ticket, reply: Str) {
  with Device = edit @disk {
    @store.finish(ticket, reply, at(0s)) catch _ { panic("no faults") }
  }
}

fn retry_until_finished(caller: Int) -> Text {
  loop {
    match Requests.begin() {
      :new(ticket) => {
        _ = tasks.sleep(5ms)
        Requests.finish(ticket, "done by {caller}")
        return "done by {caller}"
      }
      :in_progress => _ = tasks.sleep(2ms)
      other => return describe(other)
    }
  }
}

test "callers that send a request at the same time all get one caller's reply" {
  simulate(only: [], () => {
    var disk = SimulatedDisk.new(10_000)
    store = with Device = edit disk { Store.create() }
    replies = with Requests = SharedStore { disk, store } {
      tasks.map([1, 2, 3], caller => retry_until_finished(caller))
    }

    expect replies[0].starts_with("done by") and replies.all(reply => reply == replies[0])
  })
}
