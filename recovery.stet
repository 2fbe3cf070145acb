// How opening rebuilds a store from its disk, and repairs what a crash or damage left there.
//
// Nothing is written until the checks have passed, so a disk that's reported as damaged is left as
// it was. The repairs then come in this order:
//
// 1. `mend_roots`, so that the present root is safe before any other is written.
// 2. `replace_lost_root`, if a newer root may have been lost.
// 3. `erase_torn_record`, once the root says for good how much room is free.

part of outcomes

fn recover(take volume: Volume) -> Store fails Problem {
  var store = rebuild(volume, on_new_key: _ => {})
  mend_roots(store.volume)
  erase_torn_record(edit store.volume)
  store
}

fn recover_from_lost_root(take volume: Volume) -> Store fails Problem {
  var new_keys = List<List<u8>>()
  var store = rebuild(volume, on_new_key: key => new_keys.push(copy key))

  // Records that reach into this root's reserve were written under a newer one.
  if store.load().is_short(store.settings(), store.volume.room()) { fail :damaged }

  mend_roots(store.volume)
  store.replace_lost_root(new_keys)
  erase_torn_record(edit store.volume)
  store
}

// Reads the store that the root leads to, and replays its current generation. It writes nothing.
fn rebuild(take volume: Volume, on_new_key: fn([u8])) -> Store fails Problem {
  claim if succeeds {
    every _, intention in result.unfinished.by_key { not intention.is_running }
  }

  var unfinished = Unfinished.read_carried(volume), current = Current.new()
  tail = journal.replay(volume, volume.root.carried.end(), (record, extent) => {
    replay_record(volume, record, extent, edit unfinished, edit current)
    if record.kind is :intention { on_new_key(record.key) }
  })

  // The records before a change of the reply room were synced, so no crash tore one of those.
  if volume.root.changed_at() is some(end) and tail < end { fail :damaged }

  volume.resume_at(tail)
  generations = Generations(generation.read_sealed(volume, current))
  Store { volume, unfinished, current, generations }
}

inline fn replay_record(
  volume: Volume,
  record: Record,
  extent: Extent,
  edit unfinished: Unfinished,
  edit current: Current,
) {
  claim if every _, intention in (old unfinished).by_key { not intention.is_running } {
    every _, intention in unfinished.by_key { not intention.is_running }
  }

  room = volume.root.room_of(extent.position)
  match record.kind {
    :intention => unfinished.add(record.key, Intention.of(record, extent, room, is_running: false))
    :note(note) => {
      unfinished.set_note(record.key, note)
      current.mark(record.time)
    }
    :again(stamp) => {
      unfinished.add(record.key, Intention.of(record, extent, room, is_running: false))
      hash = key_hash(volume, record.key)
      current.take_up(
        stamp,
        Entry { hash, extent: journal.first_extent(stamp, record.key) },
        record.time,
      )
    }
    :reply(_) | :release(_) => {
      unfinished.remove(record.key)
      current.add(Entry { hash: key_hash(volume, record.key), extent }, record)
    }
  }
}

// Gives the root both of its copies again. It also puts it over any broken copy in the other slot,
// which the next write to tear there could otherwise complete. It never overwrites a copy of the
// root, so another crash can't lose that.
fn mend_roots(volume: Volume) fails Problem {
  root = volume.root
  right = root.slot_bytes()[..roots.copy_size]
  slots = volumes.read_slots()
  for offset in 0..roots.area_size by roots.copy_size {
    found = slots[offset..offset + roots.copy_size]
    is_own_slot = root.offset() <= offset < root.offset() + roots.slot_size
    if found == right or (not is_own_slot and roots.is_whole(found)) { continue }
    volume.copy_root_to(offset)
  }
}

// Writes a root that agrees with the records, which may have been written under one that's lost.
// That one may have moved the horizon, or dropped generations. It did drop any that has a key which
// was new since, and keeping that would give the key two outcomes.
fn Store.replace_lost_root(edit self, new_keys: [List<u8>]) fails Problem {
  var dropped = 0
  for at, sealed in @sealed() {
    if new_keys.any(key => has_readable_outcome(sealed, @volume, key)) { dropped = at + 1 }
  }

  horizon = max(@volume.root.horizon, @volume.tail)
  @volume.commit(Root { ..@volume.root, head: @head_without(dropped), horizon })
  @generations.remove_oldest(dropped)
}

// A damaged outcome can stay. Its generation can't be moved, so a newer one is always found first.
fn has_readable_outcome(sealed: Sealed, volume: Volume, key: [u8]) -> Bool fails Problem {
  hash = key_hash(volume, key)
  if not sealed.filter.may_have(Probe.new(hash)) { return false }
  found = sealed.index.find_outcome(volume, hash, key, sealed.releases) catch :damaged { none }
  found is not none
}

// A torn record has to stay torn. If its header were left, the next write to tear there could
// supply the bytes that it lacks, and bring back a record that the store had denied.
fn erase_torn_record(edit volume: Volume) fails Problem {
  volume.erase_past_tail(journal.header_size)
}
