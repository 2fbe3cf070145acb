# How the store works

## Where things are
| File | What it has |
|-|-|
| outcomes.stet | The public calls, with their claims. The next five files are its parts. |
| requests.stet | How those calls find a request, and record what becomes of it. |
| expiry.stet | Sealing and dropping, and `end_generation`, which moves use too. |
| moves.stet | When a generation that's stamped ahead is moved. |
| recovery.stet | Opening: the replay, the checks and the repairs. |
| rules.stet | The terms that the claims are written in. |
| storage/ | The things that are stored. The root, a record, a summary and the copy of the unfinished requests are each laid out at the top of their file. |

## The log
The disk holds a root and a circular log. `begin`, `note`, `finish` and `release` each append one
record and sync it. When a slice ends, its generation is sealed with a sorted index and a Bloom filter,
and the unfinished requests are copied to the start of the next. Expiry writes a root whose head is past
the old generations. A sealed key takes about 2.5 bytes of memory.

The root has a horizon, which no record starts past, so that opening knows how far to search for a record
that would reveal damage. Moving it takes one write for each MiB of log. The root also says when the last
slice ended. The next one doesn't start before then, even if its first record is stamped earlier, so times
that are out of order don't cut slices short.

There are two slots for roots, which are written in turn. If one is ruined, it may have held the last
root. So opening then searches all the free room, and writes a root that agrees with the records. If
a key was new although a generation has it, the lost root had dropped that generation, and so does this one.

A change of the reply room writes a root, and nothing in the log. The root lists where the log ended at
each change, with the room that the unfinished requests before that point were accepted with.

A release is indexed as a reply is, and its generation also keeps its time and serial in memory. The
record of an `:again` strikes it off that list, after which no search, move or expiry heeds it.

If a generation that's stamped ahead is in the way of an expired one, its outcomes are moved to the end
of the log. That happens about once a retention period, and takes two writes and about one read for
each outcome.

## Speed
Build the benchmark with `stet build bench/main.stet -o tmp/bench`, and run `tmp/bench 5000000`.
With five million requests a day, 200-byte bodies and 300-byte replies, on the simulated disk:

| | Time | Reads | Writes |
|-|-|-|-|
| A new request and its reply | 1.9 µs | 0.017 | 2.001 |
| A retry | 2.2 µs | 2 | 0 |
| Dropping a day's sealed generations | 14 µs | 0 | 1 |
| Opening | 120 ms | 132 | 1 |

Short slices cost reads. Over a day, a new key needs about 0.05 with `1m`, and 0.5 with `1s`. Moving 21,600
generations of one reply each took 30 ms, which [test/long_move.stet](test/long_move.stet) times. A change
of the reply room goes through all the unfinished requests in memory, which took 0.3 ms for 2,000 of them
and 0.5 s for two million.

## What's there for earlier versions' disks
Disks from every earlier version still open. The samples are in tests/, and mustn't be made again.

Only an earlier version's disk needs this code:

| Where | What it allows for | Sample |
|-|-|-|
| `has_whole_payload` in storage/journal.stet | A record whose payload has a CRC in place of the keyed hash. | early_store.bin |
| The first line of `Volume.search_end` in storage/volume.stet | A root with no horizon, which reads as 0. | early_store.bin |

Today's code still writes these forms. They have their shape so that an earlier version's bytes read the
same way:

| Where | The form | Sample |
|-|-|-|
| `Unfinished.carry` in storage/unfinished.stet | An inverted serial says that a note follows, so a copy without one is as it was before notes. | noteless_store.bin |
| `Current.summary_end` in storage/generation.stet | A summary may stop after its filter, as all did before moves, or after `reclaim_time`, as before releases. | clogged_store.bin, for the first |
| `Root.slot_bytes` in storage/root.stet | New fields go where there were zeros, so a root from before the room could change has no eras. | fixed_room_store.bin |
| `unused_count_bytes` in storage/root.stet | A root with no `slice_ended` keeps the eight bytes that the number of eras once had. | timeless_root_store.bin |

A test makes the calls that wrote varied_store.bin, and expects the same bytes. So it fails if a format
changes, and that change then belongs in this list.
