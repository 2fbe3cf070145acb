// The requests that have begun and have no reply yet. They're all kept in memory.

import ./journal { Fingerprint, Record }
import ./volume { Extent }

pub data Intention {
  fingerprint: Fingerprint,
  began: Moment,
  // Where its record was first written, which tells it from any other use of the same key.
  serial: Size,
  // False if it's unresolved: whoever began it has crashed or given up.
  is_running: Bool,
}

pub fn Intention.of(record: Record, extent: Extent, is_running: Bool) -> Intention {
  Intention {
    fingerprint: record.fingerprint,
    began: record.time,
    serial: extent.position,
    is_running,
  }
}

pub type Unfinished { pub readonly by_key: Map<List<u8>, Intention> }

pub fn Unfinished.new() -> Unfinished { Unfinished { by_key: Map() } }

pub fn Unfinished.add(edit self, key: [u8], intention: Intention) { @by_key[key] = intention }

pub fn Unfinished.remove(edit self, key: [u8]) { @by_key.swap_remove(key) }

pub fn Unfinished.abandon(edit self, key: [u8]) { @by_key[key].is_running = false }
