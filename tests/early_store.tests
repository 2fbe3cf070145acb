import ../device { Device }
import ../outcomes { Store }
import ../simulated_disk { SimulatedDisk }
import ./helpers { ask, at, serve }

// A disk that was written by the first version of the format. Don't make it again with this one.
const early_store: [u8] = embed "early_store.bin"

with Device = SimulatedDisk.new(early_store.size)

test "an early store keeps its answers, and takes new requests" {
  Device.write(0, early_store)
  var store = Store.open()
  serve(edit store, "added", at(1h))
  for now in [at(1h), at(2h), at(3h)] {
    store = Store.open()
    expect ask(edit store, "carried", now) == "unresolved"
    for key in ["sealed", "recent", "added"] {
      expect ask(edit store, key, now) == "reply to {key}"
    }
  }
}
