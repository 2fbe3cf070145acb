# How the store works

## What's there for earlier versions' disks
Disks from every earlier version still open. The samples are in tests/, and mustn't be made again.

Only an earlier version's disk needs this code:

| Where | What it allows for | Sample |
|-|-|-|
| `has_whole_payload` in storage/journal.stet | A record whose payload has a CRC in place of the keyed hash. | early_store.bin |
| The first line of `Volume.search_end` in storage/volume.stet | A root with no horizon, which reads as 0. | early_store.bin |

Today's code still writes these forms. They have their shape so that an earlier version's bytes read the
same way:

| Where | The form | Sample |
|-|-|-|
| `Unfinished.carry` in storage/unfinished.stet | An inverted serial says that a note follows, so a copy without one is as it was before notes. | noteless_store.bin |
| `Current.summary_end` in storage/generation.stet | A summary may stop after its filter, as all did before moves, or after `reclaim_time`, as before releases. | clogged_store.bin, for the first |
| `Root.slot_bytes` in storage/root.stet | New fields go where there were zeros, so a root from before the room could change has no eras. | fixed_room_store.bin |
| `unused_count_bytes` in storage/root.stet | A root with no `slice_ended` keeps the eight bytes that the number of eras once had. | timeless_root_store.bin |

A test makes the calls that wrote varied_store.bin, and expects the same bytes. So it fails if a format
changes, and that change then belongs in this list.
