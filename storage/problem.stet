// Why a store couldn't answer. The call's request is never new after one of these.

pub const max_note_size = 256

pub type Problem =
  // The disk is blank, or a crash interrupted the store's creation.
  | no_store
  // The disk already holds a store, or something else.
  | disk_in_use
  | disk_too_small
  // The disk isn't the size that it was when the store was created.
  | disk_resized
  | disk_failed(Text)
  // A write or a sync has failed, so only opening the store again can tell what the disk holds.
  | needs_reopening
  // Bytes that were once synced are now wrong, or the disk holds something other than a store.
  | damaged
  // There's no room until older replies expire.
  | full
  // The ticket's attempt has already finished, been released or been lost, or is another store's.
  | stale_ticket
  // The request has been abandoned, given up on or interrupted, so its worker should stop.
  | unresolved
  | note_too_long

pub Problem is Shown {
  fn text(self) -> Text {
    match self {
      :no_store => "the disk has no store on it"
      :disk_in_use => "the disk isn't blank"
      :disk_too_small => "the disk is too small for a store"
      :disk_resized => "the disk's size has changed since the store was created"
      :disk_failed(reason) => "the disk failed: {reason}"
      :needs_reopening => "the store has to be opened again, since a write failed"
      :damaged => "the store's data is damaged"
      :full => "the disk is full"
      :stale_ticket => "the ticket's request isn't waiting for a reply in this store"
      :unresolved => "the request is unresolved, so its worker should stop"
      :note_too_long => "the note is longer than {max_note_size} bytes"
    }
  }
}
