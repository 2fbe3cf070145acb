// The reply rooms that unfinished requests were accepted with. Their records don't say, so the root
// divides the log into eras, each of which ends where the room was changed. A request that began
// after the last era was accepted with the present room.

import ./fields
import ./problem { Problem }
import ./unfinished { Unfinished }

// As many as a root has space for.
const max_eras = 24

// `room` is the largest of its requests' that were unfinished at the last change.
pub data Era { end: Size, room: Size }

// The oldest is first.
pub type Eras = List<Era> where it.size <= max_eras

pub fn room_of(eras: [Era], serial: Size) -> Size? { eras[try find(eras, serial)].room }

fn find(eras: [Era], serial: Size) -> Size? { eras.find_where(era => serial < era.end) }

// True if each request would get at least the room that it has.
pub spec fn covers(eras: [Era], unfinished: Unfinished) -> Bool {
  every _, intention in unfinished.by_key {
    room_of(eras, intention.serial) is some(room) and room >= intention.room
  }
}

// Adds an era that ends at the log's tail. If that's one too many, two of them become one, whose
// requests all get the larger room.
pub fn add(eras: [Era], tail: Size, unfinished: Unfinished) -> Eras {
  claim covers(result, unfinished)

  var ends = eras.map(era => era.end)
  ends.push(tail)
  if ends.size > max_eras { _ = ends.remove(cheapest_to_join(ends, unfinished)) }
  ending_at(ends, unfinished)
}

fn ending_at(ends: [Size], unfinished: Unfinished) -> List<Era> {
  claim result.size == ends.size and covers(result, unfinished)

  var eras = ends.map(end => Era { end, room: 0 })
  for _, intention in unfinished.by_key {
    edit era = eras[find(eras, intention.serial) else panic("it began before the tail")]
    era.room = max(era.room, intention.room)
  }

  eras
}

// Finds the era that takes the least room to join to the next. One with no requests takes none.
fn cheapest_to_join(ends: [Size], unfinished: Unfinished) -> Size {
  eras = ending_at(ends, unfinished)
  var counts = List.filled(eras.size, i128(0))
  for _, intention in unfinished.by_key {
    counts[find(eras, intention.serial) else panic("it began before the tail")] += 1
  }

  costs = List.filled_by(eras.size - 1, at => {
    rise = eras[at + 1].room - eras[at].room
    if rise > 0 { counts[at] * rise } else { counts[at + 1] * -rise }
  })

  costs.find_min_by(cost => cost) else panic("there are several eras")
}

pub fn put(edit out: List<u8>, eras: Eras) {
  for era in eras {
    fields.put_number(edit out, era.end)
    fields.put_number(edit out, era.room)
  }
}

pub fn read(edit reader: fields.Reader, count: Size) -> Eras fails Problem {
  var eras = List<Era>()
  for _ in 0..count { eras.push(Era { end: reader.size(), room: reader.size() }) }
  Eras.of(eras) else fail :damaged
}
