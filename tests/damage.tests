import ../device { Device }
import ../outcomes { Settings, Store }
import ../simulated_disk { SimulatedDisk }
import ./helpers { ask, at, serve, start }

with Device = SimulatedDisk.new(4000)

// Gives "damaged" for a request that the store refuses to answer.
fn answers_after_opening() -> List<Text> {
  var store = Store.open() catch :damaged { return List.filled(4, "damaged") }
  ["carried", "sealed", "interrupted", "recent"].map(key => {
    ask(edit store, key, at(1h)) catch :damaged { "damaged" }
  })
}

test "no damaged byte gives an earlier request a wrong answer" {
  var store = Store.create(Settings { reply_room: 20 })
  _ = start(edit store, "carried", at(0s))
  serve(edit store, "sealed", at(0s))
  _ = start(edit store, "interrupted", at(1h))
  serve(edit store, "recent", at(1h))

  // Damage to the very last record can't be told from a write that a crash tore.
  _ = start(edit store, "last", at(1h))
  right: List<Text> = ["unresolved", "reply to sealed", "unresolved", "reply to recent"]
  expect answers_after_opening() == right

  for offset in 0..4000 {
    Device.damage(offset)
    for n, answer in answers_after_opening() { expect answer == right[n] or answer == "damaged" }
    Device.damage(offset)
  }
}
