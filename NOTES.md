# Notes

## Open questions
None.

## Rules that must always hold
1. While its key is remembered, my request is never new again. It's offered again only after a
   release, and at most once for each release, whatever the clock does and wherever a crash comes.
2. If my request finished, a retry gets the same reply, byte for byte, for the whole retention
   period, whatever the times of other replies, and whatever crashed in between.
3. If I reuse a key with a different body while it's remembered, I'm refused, and never get the other
   request's reply.
4. If a crash interrupted my request, I'm told that it's unresolved, however much later I ask. It
   shows its last recorded note, byte for byte.
5. Expiring a generation takes one write, however many keys it has, and loses nothing that's still
   within its retention period. If it's the last, any unfinished requests are copied forward first.
6. A new key usually needs no reads, and a filter never hides a key that's there.
7. However full the disk is, and whatever notes were taken, my accepted request can be released, or
   record a reply that fits `reply_room`, either as it is now or as it was when I was accepted. So a
   lowering takes none of that from me, and a raise that the disk can't give to every unfinished request
   fails with `:full`, and changes nothing.
8. Once a change of the reply room returns, the store has that room until it's changed again, through
   any expiry or crash. A change never makes it forget a reply, a release, a note or an unfinished request.
9. Times that are out of order by up to a retention period don't fill my disk, multiply its writes or make
   expiry cost more. They may keep a reply or a release longer by that much, and use room for it, but never
   cut short the period that's counted from its own time.
10. One reply that's stamped ahead doesn't stop the others from expiring, on a disk with room to spare.
11. Damage that a record follows is reported. Whatever else is damaged, even a whole root, it never makes a
    request new, or gives it another reply or an earlier outcome of its key.
12. My ticket never changes another store's request, one with another key or body, or one that began at
    another time.
13. No client can guess a store's secret.
14. Every write is synced before its call returns.

## Other rules
### Answers
- A different body is a conflict whether the key is in progress, unresolved, released or finished. Once
  its reply or release has expired, the key is new with any body.
- A reply is never replaced: a second `finish` fails with `:stale_ticket`.
- A release makes all of its request's earlier tickets stale for good, and gives back its reply's room.
- "Again" starts an attempt like any other, with no note and the reply room of that moment. It begins at
  that call's time, and goes to the end of the `unresolved` list, which is in the order that attempts were
  accepted. If a full disk refuses it, the request stays released.
- A full disk still answers the keys that it knows, if they needn't be offered again.
- An empty note differs from none. A note lasts until the next, or until its request is finished or released.
- A note is refused, and the old one stays, for the first of these that applies: the ticket is stale,
  the request is unresolved, the note is too long, the disk is full.
- A note or a release ordinarily takes one write, and no reads.
- Giving up affects the requests that began strictly before the moment, returns how many there were, and
  doesn't touch the disk.

### Expiry
- A reply is still given at the exact end of its period, and may be given for up to one slice more, or
  longer if a nearly full disk puts off a seal. A retry doesn't extend the period.
- A slice starts with its first reply, release, note or "again", but not before the last slice ended,
  unless that was more than a period later. A clock that goes back ends it only by going back by more
  than a period, to at least a slice before that first record. A move ends it early.
- A clock that goes back doesn't bring back what has expired. It expires nothing early, except that a reply
  or a release whose own time is behind has its period counted from that time, and so may expire at once.
- Once the clock reaches a reply's time, it keeps those after it in the log until its own period has
  passed. A reply that has been moved is after all that were recorded before the move.
- A release that nobody takes up is remembered, moved and expired just as a reply with its time is.
  One that has been taken up counts for nothing: it isn't moved, and holds up no expiry.
- The time of a note or an "again" holds up no expiry, except by making its slice end later. A replaced
  note's room is used again no later than that of a reply recorded when it was replaced.
- A call's moves take time in step with the replies that they move.
- If a reply that has to be moved is damaged, expiry waits, and tries again after a period or a
  reopening. If the disk fails to read it, `expire` fails. Either way, the other calls carry on for other keys.
- If an earlier version sealed a reply that's ahead in one generation with others, those are kept
  until a later generation expires.

### The reply room
- A change takes one write and no reads, and expires nothing. Setting the size that the store has doesn't
  touch the disk. With no request unfinished any size is accepted, even one that refuses all new work.
- The first record after a change takes one more write, which puts the change in the other root too. Until
  then, damage to both copies of its root is taken for a crash, and undoes it.
- A room that was raised and lowered again while a request was unfinished leaves it no more than it was
  accepted with.
- A root lists the rooms of unfinished requests from up to 24 changes. Past that, some keep more than
  they were accepted with, and a change that can't spare that fails with `:full`, even a lowering.

### Failures and damage
- A call that fails on a write happened wholly or not at all. Opening settles which for good, and may write
  to the disk to do so. If a `begin` happened, its request is then unresolved. If a `finish` did, its ticket
  is stale, and `begin` gives the reply.
- After a failed write, each call that may write fails with `:needs_reopening` before any other problem, even
  a change to the room that the store has. Giving up still works, and `settings` gives those from before.
- Damage at the log's end is reported if a change of the reply room follows it.
- If both copies of a root are damaged or torn, the next opening searches all the free room, and writes
  a root in its place. Replies that a lost root had dropped come back until they expire again, except
  in a generation one of whose keys has been new since, and those before it.
- A disk with no root is `:damaged` unless it's all zeros past its first 1,024 bytes, and `create` refuses it.
