import ./device { Device }
import ./simulated_disk { SimulatedDisk }
import ./storage/fixtures { new_volume, zero_slot }

with Device = SimulatedDisk.new(roots.area_size + 10)

test "one damaged byte doesn't undo a root that a crash left half written" {
  var volume = new_volume()
  _ = volume.append("abc")
  Device.fail_after(0)
  expect volume.commit(Root { ..volume.root, head: 3 }) fails :disk_failed(_)
  Device.restart()
  expect volumes.open().root.head == 3
  mend_roots(volumes.open())
  Device.damage(each(0..roots.slot_size))
  expect volumes.open().root.head == 3
}

test "a root may be lost only until opening has replaced it" {
  with Device = SimulatedDisk.new(20_000) {
    _ = Store.create()
    zero_slot(each(0, 1))
    expect volumes.open().may_have_lost_root
    expect not Store.open().volume.may_have_lost_root
    expect not volumes.open().may_have_lost_root
  }
}
