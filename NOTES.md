# Notes

## Open questions
- **Should the store survive damage to the end of its log?** The spec names only crashes, and here
  such damage is taken for one. A ruined last sector can make several finished requests new again.
  Telling the two apart would take a second synced write, elsewhere on the disk, in every call.
- **Should a wild clock be refused?** Here it's trusted. One call with a time that's years ahead
  expires every reply, and a reply with that time stops all expiry, until the disk is full for good.
  The alternative is a limit on a jump, which would also refuse a store that had really been idle.
- **May unresolved work crowd out new requests?** Each generation has a copy of it, so with the default
  settings it takes about 25 times its size, and keys that add up to 4% of the disk can fill it. The
  alternatives are a limit on a key's size, or a format that keeps one copy.
- **Is a different body refused even after the retention period?** The spec says "always", but also
  that old generations are dropped whole. Here a key is refused for as long as it's remembered. Once
  its reply has expired, the key is new again, with any body.
- **Does unresolved work expire?** The spec says that it's "never offered as new", so here it
  doesn't. It stays, and takes room, until the caller finds out what happened and records a reply.
- **When does the retention period start?** Here it starts when the reply is recorded, and not when
  the request began, so that slow work gets the whole period too.

## Rules that must always hold
1. My request is carried out at most once: while its key is remembered, it's never new again.
2. If my request finished, a retry gets the same reply, byte for byte, for the whole retention
   period, whatever crashed in between.
3. If I reuse a key with a different body, I'm refused, and never get the other request's reply.
4. If a crash interrupted my request, I'm told that it's unresolved, however much later I ask.
5. Expiring a generation takes one write, however many keys it has, and loses nothing that's still
   within its retention period. If it's the last, any unfinished requests are copied forward first.
6. A new key usually needs no reads, and a filter never hides a key that's there.
7. If my request was accepted, a full disk doesn't stop its reply from being recorded, so long as
   the reply fits `reply_room`.

## Other rules
- Bodies are compared by their SHA-256, and aren't stored. Bodies that differ in any byte conflict.
- A different body is a conflict whether the key is in progress, unresolved or finished.
- A reply is still given at the exact end of its period, and may be given for up to one slice more.
  On a nearly full disk a seal can be put off, and then it may be given for longer. A retry doesn't
  extend the period.
- A reply is never replaced: a second `finish` fails with `:stale_ticket`.
- A `finish` that fails on a write may have been recorded. After reopening, its ticket is then stale,
  and `begin` gives the reply.
- A disk is blank if it has no root and is all zeros past its first 1,024 bytes, which an interrupted
  creation may have written. Any other disk with no root is `:damaged`, and `create` refuses it.
- A full disk refuses new keys with `:full`, and still answers known ones. Nothing is dropped early
  to make room.
- A `begin` that fails on a write may have been recorded, and is then unresolved after reopening.
  Opening settles for good whether a failed call was recorded, and may write to the disk to do so.
- The caller's clock is trusted. One that goes back expires nothing early, and doesn't bring back
  what has expired. One that jumps ahead expires replies by the time that it shows. A reply that's
  stamped later than those that follow it keeps them all on the disk until its own period has passed.
