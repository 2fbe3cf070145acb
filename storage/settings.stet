// What a caller chooses when it creates a store. The settings are kept on the disk, so opening a
// store can't shorten a period that its clients were promised. Only the reply room can be changed.

import ./fields
import ./problem { Problem }

pub type Period = Duration where it > 0s

pub data Settings {
  // How long a reply is remembered, at the least.
  retention: Period = 24h,
  // How long a generation takes in replies. One may be remembered for this much longer, and longer
  // again by as much as calls' times are out of order.
  slice: Period = 1h,
  // The bytes that are set aside for each unfinished request's reply, so that work is refused
  // before it's done and not after. A longer reply is recorded too, if there's room to spare.
  reply_room: Size = 4096,
}

// A reply is still owed at the very end of its period.
pub fn has_expired(settings: Settings, recorded: Moment, now: Moment) -> Bool {
  now - recorded > settings.retention
}

pub fn put_settings(edit out: List<u8>, settings: Settings) {
  fields.put_number(edit out, settings.retention.micros())
  fields.put_number(edit out, settings.slice.micros())
  fields.put_number(edit out, settings.reply_room)
}

pub fn read_settings(edit reader: fields.Reader) -> Settings fails Problem {
  Settings {
    retention: read_period(edit reader),
    slice: read_period(edit reader),
    reply_room: reader.size(),
  }
}

fn read_period(edit reader: fields.Reader) -> Period fails Problem {
  duration = Duration.checked_from_micros(reader.number()) else fail :damaged
  Period.of(duration) else fail :damaged
}
