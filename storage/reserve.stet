// The room that the log keeps free, so that a full disk can always finish the work that it has
// accepted, and then seal its generation. Dropping it unsealed takes less room than that.

import ./generation
import ./journal { Record }
import ./settings { Settings }
import ./unfinished { Intention, carried_note_size, carried_size }

pub data Load {
  // The current generation's outcomes, and the sizes of its two lists.
  outcomes: Size,
  releases: Size,
  taken_up: Size,
  // The unfinished requests, and the size of their keys and notes.
  unfinished: Size,
  key_bytes: Size,
  note_bytes: Size,
  // What they keep on top of the reply room, if it has been lowered since they were accepted.
  extra_room: Size,
}

pub fn Load.after_begin(self, key_size: Size) -> Load {
  Load { ..self, unfinished: @unfinished + 1, key_bytes: @key_bytes + key_size }
}

pub fn Load.after_again(self, key_size: Size) -> Load {
  Load { ..@after_begin(key_size), taken_up: @taken_up + 1 }
}

pub fn Load.after_note(self, intention: Intention, note: [u8]) -> Load {
  Load { ..self, note_bytes: @note_bytes - intention.note_bytes() + carried_note_size(note) }
}

pub fn Load.after_finish(self, key_size: Size, intention: Intention, settings: Settings) -> Load {
  Load {
    ..self,
    outcomes: @outcomes + 1,
    unfinished: @unfinished - 1,
    key_bytes: @key_bytes - key_size,
    note_bytes: @note_bytes - intention.note_bytes(),
    extra_room: @extra_room - intention.extra_room(settings.reply_room),
  }
}

pub fn Load.after_release(self, key_size: Size, intention: Intention, settings: Settings) -> Load {
  Load { ..@after_finish(key_size, intention, settings), releases: @releases + 1 }
}

pub fn Load.after_seal(self) -> Load { Load { ..self, outcomes: 0, releases: 0, taken_up: 0 } }

// Enough for a reply to each unfinished request, and for a seal before or after any of them. A
// release can take more than a reply's room, but less than that and its request's copy.
pub fn Load.reserve(self, settings: Settings) -> i128 {
  claim result >= 0

  replies = i128(@unfinished) * (journal.overhead + settings.reply_room) + @key_bytes
  replies
    + @extra_room
    + generation.least_to_seal(settings, @outcomes + @unfinished)
    + generation.lists_size(@releases, @taken_up)
    + carried_size(@unfinished, @key_bytes, @note_bytes)
}

// True if the free room doesn't cover the reserve. With nothing to finish or seal, none is needed.
pub fn Load.is_short(self, settings: Settings, free: Int) -> Bool {
  @outcomes + @unfinished > 0 and @reserve(settings) > free
}

// A reply within its room is paid for by the reserve, so it can't be refused for lack of room.
pub proof fn reply_is_paid_for(
  load: Load,
  settings: Settings,
  key_size: Size,
  intention: Intention,
  reply_size: Size,
) {
  require load.unfinished >= 1, key_size <= load.key_bytes
  require reply_size <= max(settings.reply_room, intention.room)
  require intention.note_bytes() <= load.note_bytes
  require intention.extra_room(settings.reply_room) <= load.extra_room

  // These are counts of things in memory, and 2^48 of them would take petabytes.
  require load.outcomes + load.unfinished <= 1 << 48

  claim journal.overhead
      + key_size
      + reply_size
      + load.after_finish(key_size, intention, settings).reserve(settings)
    <= load.reserve(settings)
}

// So is a release, however little room replies have.
pub proof fn release_is_paid_for(
  load: Load,
  settings: Settings,
  record: Record,
  intention: Intention,
) {
  require record.kind is :release(_), load.unfinished >= 1, record.key.size <= load.key_bytes
  require intention.note_bytes() <= load.note_bytes
  require intention.extra_room(settings.reply_room) <= load.extra_room
  require load.outcomes + load.unfinished <= 1 << 48, load.releases <= 1 << 48

  claim record.size() + load.after_release(record.key.size, intention, settings).reserve(settings)
    <= load.reserve(settings)
}
