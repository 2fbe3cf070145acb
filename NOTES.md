# Notes

## Open questions
None.

## Rules that must always hold
1. While its key is remembered, my request is never new again. It's offered again only after a
   release, and at most once for each release, whatever the clock does and wherever a crash comes.
2. If my request finished, a retry gets the same reply, byte for byte, for the whole retention
   period, whatever the times of other replies, and whatever crashed in between.
3. If I reuse a key with a different body while it's remembered, I'm refused, and never get the other
   request's reply.
4. If a crash interrupted my request, I'm told that it's unresolved, however much later I ask. It
   shows its last recorded note, byte for byte.
5. Expiring a generation takes one write, however many keys it has, and loses nothing that's still
   within its retention period. If it's the last, any unfinished requests are copied forward first.
6. A new key usually needs no reads, and a filter never hides a key that's there.
7. However full the disk is, and whatever notes were taken, my accepted request can be released, or
   record a reply that fits `reply_room`, either as it is now or as it was when I was accepted. So a
   lowering takes none of that from me, and a raise that the disk can't give to every unfinished request
   fails with `:full`, and changes nothing.
8. Once a change of the reply room returns, the store has that room until it's changed again, through
   any expiry or crash. A change never makes it forget a reply, a release, a note or an unfinished request.
9. Times that are out of order by up to a retention period don't fill my disk, multiply its writes or make
   expiry cost more. They may keep a reply or a release longer by that much, and use room for it, but never
   cut short the period that's counted from its own time.
10. One reply that's stamped ahead doesn't stop the others from expiring, on a disk with room to spare.
11. Damage that a record follows is reported. Whatever else is damaged, even a whole root, it never makes a
    request new, or gives it another reply or an earlier outcome of its key.
12. My ticket never changes another store's request, one with another key or body, or one that began at
    another time.
13. No client can guess a store's secret.
14. Every write is synced before its call returns.

## Other rules
- Bodies are compared by their SHA-256, and aren't stored. Bodies that differ in any byte conflict.
- A different body is a conflict whether the key is in progress, unresolved, released or finished.
- Once a key's reply has expired, the key is new again, with any body.
- The retention period starts when the reply is recorded, and not when the request began.
- Unresolved work never expires. It stays until the caller records a reply or a release.
- Each generation has a copy of unresolved work and its note, so with the default settings it takes about
  25 times its size.
- Damage at the log's end is taken for a crash, unless a change of the reply room follows it.
- If both copies of a root are damaged or torn, the next opening searches all the free room, and writes
  a root in its place. Replies that a lost root had dropped come back until they expire again, except
  in a generation one of whose keys has been new since, and those before it.
- The first record after a change of the reply room takes one more write, which puts the change in the
  other root too. Until then, damage to both copies of its root is taken for a crash, and undoes it.
- A reply is still given at the exact end of its period, and may be given for up to one slice more.
  On a nearly full disk a seal can be put off, and then it may be given for longer, as it may when
  times are out of order. A retry doesn't extend the period.
- A slice starts with its first reply, release, note or "again", but not before the last slice ended,
  unless that was more than a period later. A clock that goes back ends it only by going back by more
  than a period, to at least a slice before that first record.
- A reply is never replaced: a second `finish` fails with `:stale_ticket`.
- A disk is blank if it has no root and is all zeros past its first 1,024 bytes, which an interrupted
  creation may have written. Any other disk with no root is `:damaged`, and `create` refuses it.
- A full disk refuses new keys with `:full`, and still answers known ones that needn't be offered again.
  Nothing is dropped early to make room.
- A call that fails on a write happened wholly or not at all. Opening settles which for good, and may write
  to the disk to do so. If a `begin` happened, its request is then unresolved. If a `finish` did, its ticket
  is stale, and `begin` gives the reply.
- A note is any 0 to 256 bytes, and an empty one differs from none. It replaces the one before, and
  lasts until its request is finished or released.
- A note is refused, and the old one stays, for the first of these that applies: the ticket is stale,
  the request is unresolved, the note is too long, the disk is full.
- A replaced note's room is used again no later than that of a reply recorded when it was replaced.
- The time of a note or an "again" holds up no expiry, except by making its slice end later.
- After a failed write, a note, a release or a change of the reply room fails with `:needs_reopening`
  before any other problem, even if the size is the one that the store has. Giving up still works, and
  `settings` gives those from before the failure.
- Giving up affects the requests that began strictly before the moment, and doesn't touch the disk.
- A release makes all of its request's earlier tickets stale for good, and gives back its reply's room.
- "Again" starts an attempt like any other, with no note, which begins at that call's time and goes to
  the end of the list. If a full disk refuses it, the request stays released.
- A release that nobody takes up is remembered, moved and expired just as a reply with its time is.
  One that has been taken up counts for nothing: it isn't moved, and holds up no expiry.
- A note or a release ordinarily takes one write, and no reads.
- An "again" is accepted with the reply room of its own time. A room that was raised and lowered again
  while a request was unfinished leaves it no more than it was accepted with.
- A root lists the rooms of unfinished requests from up to 24 changes. Past that, some keep more than
  they were accepted with, and a change that can't spare that fails with `:full`, even a lowering.
- A clock that goes back doesn't bring back what has expired. It expires nothing early, except that a reply
  or a release whose own time is behind has its period counted from that time, and so may expire at once.
- Once the clock reaches a reply's time, it keeps those after it in the log until its own period has
  passed. A reply that has been moved is after all that were recorded before the move.
- A move ends the current slice early. A call's moves take time in step with the replies that they move.
- If a reply that has to be moved is damaged, expiry waits, and tries again after a period or a
  reopening. If the disk fails to read it, `expire` fails, and each call tries again. Either way, the
  other calls carry on for other keys.
- If an earlier version sealed a reply that's ahead in one generation with others, those are kept
  until a later generation expires.
