# Reviews

## 2027-01-07, of 2de6472
I found two bugs, both of cost. I found no wrong answer or lost data outside the gaps listed below.

I read all the code, and tried it from callers that aren't committed:
- 10,000 random runs of 1,500 steps beside a model of my own, with failed calls, power cuts, failed
  openings, full disks, clock jumps and frequent changes of the reply room. Each ended by checking that
  the room came back. All agreed.
- The least and greatest periods and times, empty keys, replies and notes, each disk size from 2,040 to
  2,599 bytes, a 50 MiB key with a 300 MiB reply, and README.md's first example as a package. All worked.
- Short slices, times that come out of order, and the gaps that README.md and NOTES.md name.

Below, settings are the defaults and the disk has 1 MiB, unless others are given. To serve a key is to
begin it and finish it with "paid". Times are from optimized builds.

### Bugs
1. **Calls whose times are a slice out of order fill the disk, or take minutes.**
   - Input: a 64 MiB disk and a slice of `1m`. A request with a 36-byte key begins each second. It's
     finished 90 s later with the `now` that it began with, as README.md's worker reuses its `now`.
     The right answer is that 100,000 requests are accepted, as they are if `finish` gets the present
     time: the keys and replies are the same. `begin` failed with `:full` after 7,733 had been served.
     With a slice of `1s`, 100 requests a second and 2 s of work, it failed after 3,550.
   - Input: a 400 MiB disk. Serve 100,000 keys, ten a second, by turns from two callers whose clocks
     are 1h 1s apart. That should take about 0.09 s and 200,022 writes, as it does with clocks 59m apart.
     Rule 5 lets only a clock that's back by more than a retention period make expiry cost more. It
     took 70 s and 400,027 writes. Half as many keys took 14 s.
2. **With short slices, one request takes over a minute after a clock that was ahead is put right.**
   Input: a 400 MiB disk and a slice of `1s`. With the clock a year ahead, serve one key a second for a
   day. Put it right, serve a key at 0s and one at 2h, and then one at 25h. That last should take a few
   seconds at most, since it moves 86,400 replies, and README.md gives 6 s for five million. It took 71 s.
   Half a day of keys took 15 s, and a quarter of a day 3.7 s.

### For the owner to decide
Each of these is allowed by README.md or NOTES.md, and could hurt a user. I saw each happen.

A request can be carried out twice:
- **One call with a clock that's ahead.** Serve "a" at 0s, and call `expire` a year ahead. At 1s, "a" is new.
- **One `finish` with a clock that's behind.** Begin "a" today, and finish it with a time in 1970, as
  after a clock's reset. A second later by the right clock, "a" is new. "When the clock is wrong" doesn't
  list this, and NOTES.md says that a clock that goes back "expires nothing early".
- **One damaged byte in the last record.** If that's a `begin`, the key is new after opening. If it's a
  note, the request is listed without it, so README.md's settling loop would release work that may have
  been charged. If it's a reply, the request is unresolved.
- **Two stores open on one disk.** Nothing refuses the second. A key that the first has served is new to
  it, and once it has written, that key is new after reopening too.

The store can stop serving:
- **A disk that fills once behind a reply that's ahead stays full.** Finish one request a year ahead, and
  then 243 at the right time, which fills the disk. Each has a reply of 4096 bytes. New keys got `:full` on
  days 2, 30 and 364, though only one reply was still owed. It's the same with 20 replies ahead, if replies
  have 300 bytes. No call frees the room, short of passing a time that's ahead.
- **One damaged byte earlier in the current generation.** `open` fails with `:damaged` and `create` refuses
  the disk, so every key is out of reach, and there's no way to salvage the others.
- **One unreadable sector in a generation that has to be moved.** With 200,000 replies in it, each later
  request took 115 ms and 407,526 reads, since each call tries the move again.
- **A little unresolved work, with short slices.** With a slice of `1m` and ten unresolved 36-byte keys,
  1,831 of 4,320 requests at one a minute were refused as full. With none unresolved, none was. With the
  default slice, one unresolved key of 40,000 bytes had 840 refused.

The reply room:
- **A raise that's undone is taken back from running work.** On 20,000 bytes with a room of 100, begin "a",
  raise the room to 8000, lower it to 100 and fill the disk. Finishing "a" with 8000 bytes fails with `:full`.
- **The ticket's "as often as I like" and "at once" don't hold on a full disk** (NOTES.md's open questions).
  With 241 requests unfinished, a raise to 8000 fails with `:full`, and lowering to 300 lets in 3 more.
  Lowering failed too on a full disk, after 24 changes that each left a request unfinished.
- **Damage to both copies of a change's root,** before any record follows, silently brings back the old room.

## 2027-01-07, of 6f80fd1
I found two more bugs. Both are wrong answers without warning, and both need a root with both of its
copies damaged. The code is the same as above, so that review's bugs and gaps still stand.

I read all the code, and tried what that review didn't, from callers that aren't committed:
- 3,000 random runs of 600 steps on a disk that tears writes byte by byte, with 620,000 openings of damaged
  copies, and 15,603 lost roots that the store then carried on from. Two runs showed bug 2. I also
  damaged a root and the log together, which showed bug 1.
- 7,500 disks written by five earlier versions, with full disks and failed calls. Each opened, kept its
  answers, and could finish or release its work, with or without a change of the room.
- A real file as the `Device`, shared by four tasks and killed 200 times. No key was offered twice.
- A million requests noted, given up on, released, moved and taken up, and 9 GB of log around a ring of
  64 MiB. The times grew in step with the sizes.
- A disk that was cut short or grown, which is refused, and a store's own bytes as a reply.

The defaults and words are those of the review above. Bodies are "b", and to damage is `damage(offset)`.

### Bugs
1. **Damage to a root and to the log together can make finished requests new.**
   - Input: serve "k0" to "k4379", one a minute from 0s, with replies of 300 bytes. Zero three sectors in
     a row, from offset 1,024 up to 2,560, and open the store. It opened, and the 50 keys from "k4330" on
     were new.
   - Input: on 8 MiB, serve "k0" to "k9999" at 0s. Damage the bytes at 0, at 512 and at 1,119,979, which is
     in the record of "k7000"'s reply, and open the store. It opened, "k7000" was unresolved, and the 2,999
     keys after it were new. Once one of them had begun, the next opening failed with `:damaged`.
     By itself, the root's damage is mended and the record's is reported.

   The right answer to both is `:damaged`, since whole records follow the damage. Rule 9 says that such
   damage "is reported, and never makes a request new".
2. **After a lost root and a clock that was put right, a finished request can get an older reply, or be
   offered again.** Input: at 365d, begin "a" and finish it with "old". Serve "x" at 365d + 2h, and call
   `expire` at 366d + 1h. At 0s, begin "a", which is new, and serve "y". Damage the bytes at 0 and 512, and
   open the store, which succeeds. Finish "a" with "paid" at 2h. At 24h it gets "paid".

   At 25h the right answer is still "paid", as it is with no damage, since rule 2 owes that until 26h.
   Reporting `:damaged` would be right too. It got "old". If the first "a" was released and not finished,
   it got `:again`, so paid work would be done twice. If the first "a" had another body, it got a conflict.

### For the owner to decide
I saw each of these happen, and the review above doesn't list them.
- **A ticket can record its reply for a request with another body.** Begin "a" with "$20", damage that
  last record, and open the store. Begin "a" with "$999", which is new. The first ticket finishes it, and
  retries of "$999" get the reply to "$20". The same happens on a copy of the disk from before the first
  `begin`, as when a backup is restored, although rule 10 says that no store takes another's ticket.
- **A store writes to whichever disk is provided.** Serve a key on one store while another's disk is the
  `Device`. Nothing refuses it, and a key that the other had served is new after reopening.
- **One damaged byte in a sealed generation's summary stops the whole store for good.** Serve "a" at 0s and
  "b" at 2h, and damage the byte at 2,228. `open` fails with `:damaged` and `create` refuses the disk.
  `open` takes no time, so it's no different once that generation's replies have expired.
- **`create` overwrites another program's data, if it's all in the first 1,024 bytes.** README.md's
  `Store.open() catch :no_store { Store.create() }` wiped 910 bytes of text from a disk.
- **Hung work that began while the clock was ahead is on no list.** Begin "a" at 365d. At 30d, giving up on
  all that began before then returns 0, and "a" is in progress. README.md's settling loop doesn't see it
  until the store is reopened.
- **Many generations cost time, and README.md mentions only reads.** With a whole period of them, a new
  request and its reply took 0.6 µs with the defaults, 150 µs with a retention of a year, 500 µs with 30
  days of `1m` slices, and 1.1 ms with `1s` slices. Each needed about 0.1 reads or fewer.
