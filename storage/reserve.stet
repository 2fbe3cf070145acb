// The room that the log keeps free, so that a full disk can always finish the work that it has
// accepted, and then seal its generation. Dropping it unsealed takes less room than that.

import ./generation
import ./journal
import ./settings { Settings }
import ./unfinished { Intention, carried_note_size, carried_size }

// The current generation's replies, the unfinished requests, and the size of those requests' keys
// and notes.
pub data Load { outcomes: Size, unfinished: Size, key_bytes: Size, note_bytes: Size }

pub fn Load.after_begin(self, key_size: Size) -> Load {
  Load { ..self, unfinished: @unfinished + 1, key_bytes: @key_bytes + key_size }
}

pub fn Load.after_note(self, intention: Intention, note: [u8]) -> Load {
  Load { ..self, note_bytes: @note_bytes - intention.note_bytes() + carried_note_size(note) }
}

pub fn Load.after_finish(self, key_size: Size, intention: Intention) -> Load {
  Load {
    outcomes: @outcomes + 1,
    unfinished: @unfinished - 1,
    key_bytes: @key_bytes - key_size,
    note_bytes: @note_bytes - intention.note_bytes(),
  }
}

pub fn Load.after_seal(self) -> Load { Load { ..self, outcomes: 0 } }

// Enough for a reply to each unfinished request, and for a seal before or after any of them.
pub fn Load.reserve(self, settings: Settings) -> i128 {
  replies = i128(@unfinished) * (journal.overhead + settings.reply_room) + @key_bytes
  replies
    + generation.seal_size(settings, @outcomes + @unfinished)
    + carried_size(@unfinished, @key_bytes, @note_bytes)
}

// A reply within its room is paid for by the reserve, so it can't be refused for lack of room.
pub proof fn reply_is_paid_for(
  load: Load,
  settings: Settings,
  key_size: Size,
  intention: Intention,
  reply_size: Size,
) {
  require load.unfinished >= 1, key_size <= load.key_bytes, reply_size <= settings.reply_room
  require intention.note_bytes() <= load.note_bytes

  // These are counts of things in memory, and 2^48 of them would take petabytes.
  require load.outcomes + load.unfinished <= 1 << 48

  claim journal.overhead
      + key_size
      + reply_size
      + load.after_finish(key_size, intention).reserve(settings)
    <= load.reserve(settings)
}
