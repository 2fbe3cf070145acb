// The requests that have begun, and haven't been finished or released. They're all kept in memory,
// and each generation begins with a copy of them, so dropping an older generation never forgets
// one.
//
//     the fingerprint (32), when it began (8), the serial (8), the key's size (8), the key
//
// If the request has a note, its serial is inverted, and the note's size (8) and the note follow.

import ./fields
import ./journal { Fingerprint, Record }
import ./problem { Problem }
import ./root { Root }
import ./volume { Extent, Volume }

// The bytes that a request's copy takes beside its key and its note.
pub const carried_overhead = 32 + 8 + 8 + 8

pub data Intention {
  fingerprint: Fingerprint,
  began: Moment,
  // Where its record was first written, which tells it from the log's other attempts with its key.
  serial: Size,
  // The reply room that it was accepted with, which it keeps if the store's is lowered.
  room: Size,
  // False if it's unresolved: whoever began it has crashed or given up.
  is_running: Bool,
  note: List<u8>? = none,
}

pub spec fn Intention.given_up(self, moment: Moment) -> Intention {
  Intention { ..self, is_running: @is_running and @began >= moment }
}

// The bytes that a note adds to its request's copy.
pub fn carried_note_size(note: [u8]) -> Size { 8 + note.size }

pub fn Intention.note_bytes(self) -> Size {
  if @note is some(note) { carried_note_size(note) } else { 0 }
}

// The bytes that are set aside for its reply on top of the store's reply room.
pub fn Intention.extra_room(self, reply_room: Size) -> Size { max(@room - reply_room, 0) }

pub fn Intention.of(record: Record, extent: Extent, room: Size, is_running: Bool) -> Intention {
  Intention {
    fingerprint: record.fingerprint,
    began: record.time,
    serial: extent.position,
    room,
    is_running,
  }
}

pub type Unfinished {
  pub readonly by_key: Map<List<u8>, Intention>,
  pub readonly key_bytes: Size = 0,
  pub readonly note_bytes: Size = 0,
  // The store's reply room, and how much its requests keep on top of that.
  pub readonly reply_room: Size,
  pub readonly extra_room: Size = 0,
}
  claim @key_bytes == @by_key.entry_list().sum(entry => entry.key.size)
  claim @note_bytes == @by_key.entry_list().sum(entry => entry.value.note_bytes())
  claim @extra_room == @by_key.entry_list().sum(entry => entry.value.extra_room(@reply_room))

pub fn Unfinished.new(reply_room: Size) -> Unfinished { Unfinished { by_key: Map(), reply_room } }

// True if the two have the same requests, and each is unchanged except that it may have more room.
pub spec fn Unfinished.keeps_requests_of(self, before: Unfinished) -> Bool {
  every key: List<u8> {
    match before.by_key.get(key) {
      some(was) => @by_key.get(key) is some(now)
        and now.room >= was.room
        and now == Intention { ..was, room: now.room }
      none => not @by_key.has(key)
    }
  }
}

// Returns the same requests, with the rooms that this root gives them.
pub fn Unfinished.under(self, root: Root) -> Unfinished {
  claim result.reply_room == root.settings.reply_room and result.by_key.size == @by_key.size
  claim result.key_bytes == @key_bytes and result.note_bytes == @note_bytes
  claim every key: List<u8> {
    result.by_key.get(key)
      == @by_key.get(key).map(was => Intention { ..was, room: root.room_of(was.serial) })
  }

  var by_key = copy @by_key
  for _, edit intention in by_key { intention.room = root.room_of(intention.serial) }
  reply_room = root.settings.reply_room
  extra_room = by_key.entry_list().sum(entry => entry.value.extra_room(reply_room))
  Unfinished { by_key, key_bytes: @key_bytes, note_bytes: @note_bytes, reply_room, extra_room }
}

pub fn Unfinished.add(edit self, key: [u8], take intention: Intention) {
  @note_bytes += intention.note_bytes()
  @extra_room += intention.extra_room(@reply_room)
  match @by_key.put(key, intention) {
    some(replaced) => {
      @note_bytes -= replaced.note_bytes()
      @extra_room -= replaced.extra_room(@reply_room)
    }
    none => @key_bytes += key.size
  }
}

pub fn Unfinished.remove(edit self, key: [u8]) {
  removed = @by_key.swap_remove(key) else return
  @key_bytes -= key.size
  @note_bytes -= removed.note_bytes()
  @extra_room -= removed.extra_room(@reply_room)
}

pub fn Unfinished.set_note(edit self, key: [u8], note: [u8]) {
  @add(key, Intention { ..@by_key[key], note: copy note })
}

pub fn Unfinished.abandon(edit self, key: [u8]) { @by_key[key].is_running = false }

// Abandons each running request that began before the moment, and returns how many there were.
pub fn Unfinished.give_up(edit self, moment: Moment) -> Size {
  claim result == (old @by_key).entry_list()
    .count(entry => entry.value.is_running and entry.value.began < moment)
  claim @by_key.size == (old @by_key).size
    and @key_bytes == old @key_bytes
    and @note_bytes == old @note_bytes
    and @reply_room == old @reply_room
    and @extra_room == old @extra_room
  claim every key: List<u8> {
    @by_key.get(key) == (old @by_key).get(key).map(was => was.given_up(moment))
  }

  var count = 0
  for _, edit intention in @by_key {
    if intention.is_running and intention.began < moment {
      intention.is_running = false
      count += 1
    }
  }

  count
}

// The bytes that `carry` writes for this many requests.
pub fn carried_size(count: Size, key_bytes: Size, note_bytes: Size) -> Int {
  carried_overhead * count + key_bytes + note_bytes + fields.checksum_size
}

pub fn Unfinished.carried_size(self) -> Int { carried_size(@by_key.size, @key_bytes, @note_bytes) }

// Adds the copy for a new generation to `out`, whose first byte will be written at `start`.
pub fn Unfinished.carry(self, start: Size, edit out: List<u8>) -> Extent {
  claim result.position == start + old out.size and out.size == old out.size + result.size
  claim result.size == @carried_size()
  claim appears_at(out, old out, 0)

  from = out.size
  for key, intention in @by_key {
    invariant out.size
        + carried_overhead * _rest.size()
        + _rest.entry_list().sum(entry => entry.key.size)
        + _rest.entry_list().sum(entry => entry.value.note_bytes())
      == from + carried_overhead * @by_key.size + @key_bytes + @note_bytes

    out.extend(intention.fingerprint)
    fields.put_moment(edit out, intention.began)
    serial: Int = intention.serial
    fields.put_number(edit out, if intention.note is none { serial } else { ~serial })
    fields.put_sized_bytes(edit out, key)
    if intention.note is some(note) { fields.put_sized_bytes(edit out, note) }
  }

  fields.put_checksum(edit out, start + from, from)
  Extent { position: start + from, size: out.size - from }
}

// Reads the copy that the current generation began with, if it has one.
pub fn Unfinished.read_carried(volume: Volume) -> Unfinished fails Problem {
  claim if succeeds {
    every _, intention in result.by_key { not intention.is_running }
  }

  var unfinished = Unfinished.new(volume.root.settings.reply_room)
  if volume.root.carried.size == 0 { return unfinished }

  bytes = volume.read_checked(volume.root.carried)
  var reader = fields.Reader { rest: bytes }
  while not reader.rest.is_empty() {
    decreases reader.rest.size

    fingerprint = reader.array<32>()
    began = reader.moment()
    stored = reader.number()
    has_note = stored < 0
    serial = Size.of(if has_note { ~stored } else { stored }) else fail :damaged
    key = reader.sized_bytes()
    note = if has_note { some(copy reader.sized_bytes()) } else { none }
    room = volume.root.room_of(serial)
    unfinished.add(key, Intention { fingerprint, began, serial, room, is_running: false, note })
  }

  unfinished
}
