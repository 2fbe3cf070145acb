import ./unfinished { Intention }

// Has a request with each of these serials and rooms.
fn requests(rooms: [(Size, Size)]) -> Unfinished {
  var unfinished = Unfinished.new(0)
  for (serial, room) in rooms {
    unfinished.add("{serial}", Intention {
      fingerprint: [u8(0); 32],
      began: Moment.epoch(),
      serial,
      room,
      is_running: true,
    })
  }

  unfinished
}

fn after_changes(count: Size, rooms: [(Size, Size)]) -> Eras {
  var eras: Eras = []
  for n in 1..=count {
    eras = add(eras, 10 * n, requests(rooms.filter(request => request.0 < 10 * n)))
  }

  eras
}

test "up to 24 eras' requests keep their exact rooms, however many changes come between" (
  drawn: Map<u8, u16>,
) {
  rooms = drawn.entry_list().first_items(24).map(one => (Size(Int(one.key) * 10), Size(one.value)))
  eras = after_changes(256, rooms)
  for (serial, room) in rooms { expect room_of(eras, serial) == room }
  expect room_of(eras, 2560) is none
}

test "with more, the requests that it costs least to raise get a neighbor's room" {
  // The two in era 7 are 6 short of era 8's, and the one in era 20 is 10 short of era 19's.
  var rooms = List.filled_by(25, n => (Size(10 * n), Size(1000 * n)))
  rooms[7].1 = 7994
  rooms.push((71, 7994))
  rooms[20].1 = 18_990
  eras = after_changes(25, rooms)
  for (serial, room) in rooms {
    expect room_of(eras, serial) == if serial == 200 { 19_000 } else { room }
  }
}
