// How the calls about one request find it, and record what becomes of it.

part of outcomes

fn Store.begin_new(edit self, key: [u8], hash: u64, fingerprint: Fingerprint, now: Moment) -> Ticket
    fails Problem {
  proved require not @unfinished.by_key.has(key)
  claim if succeeds {
    @has_begun(old self, result, fingerprint, now) and result.key == key
  }

  claim if fails { identical(@unfinished, old @unfinished) }
  claim @carries_on_from(old self)
  claim every log: List<u8> {
    every other: Record { @remembers(log, other) == (old self).remembers(log, other) }
  }

  claim every log: List<u8> {
    if (old self).is_sound(log)
        and every other: Record { not (old self).remembers(log, other) or other.key != key } {
      @is_sound(log)
    }
  }

  record = Record { key, fingerprint, time: now, kind: :intention }
  @record_intention(record, hash, @load().after_begin(key.size))
}

// Takes up the key's release, which has this entry and this stamp.
fn Store.begin_again(
  edit self,
  key: [u8],
  entry: Entry,
  fingerprint: Fingerprint,
  stamp: Stamp,
  now: Moment,
) -> Ticket fails Problem {
  proved require not @unfinished.by_key.has(key)
  claim if succeeds {
    @has_begun(old self, result, fingerprint, now) and result.key == key
  }

  claim if fails { identical(@unfinished, old @unfinished) }
  claim @carries_on_from(old self)

  // The store forgets that release, and nothing else.
  claim every log: List<u8> {
    every release: Record {
      if (old self).is_sound(log)
          and (old self).remembers(log, release)
          and release.is_at(log, entry.extent)
          and release.key == key
          and release.time == stamp.time
          and release.kind == :release(stamp.serial) {
        @is_sound(log) and every other: Record {
          @remembers(log, other)
            == ((old self).remembers(log, other) and (fails or other != release))
        }
      }
    }
  }

  record = Record { key, fingerprint, time: now, kind: :again(stamp) }
  ticket = @record_intention(record, entry.hash, @load().after_again(key.size))
  @take_up(stamp, entry, now)
  ticket
}

inline fn Store.record_intention(edit self, record: Record, hash: u64, load_after: Load) -> Ticket
    fails Problem {
  claim every log: List<u8> {
    every other: Record { @remembers(log, other) == (old self).remembers(log, other) }
  }

  claim every log: List<u8> {
    if (old self).is_sound(log) { @is_laid_out(log) and @has_distinct_releases(log) }
  }

  extent = @append(record, load_after)
  room = @volume.root.settings.reply_room
  @unfinished.add(record.key, Intention.of(record, extent, room, is_running: true))
  Ticket {
    key: copy record.key,
    began: record.time,
    hash,
    fingerprint: record.fingerprint,
    serial: extent.position,
  }
}

fn Store.take_up(edit self, stamp: Stamp, entry: Entry, now: Moment) {
  claim identical(@volume, old @volume) and identical(@unfinished, old @unfinished)
  claim if (old self).is_in_order() { @is_in_order() }
  claim @load().reserve(@volume.root.settings)
    <= Load { ..(old self).load(), taken_up: (old @current).taken_up.size + 1 }.reserve(
      @volume.root.settings
    )

  claim every log: List<u8> {
    if (old self).is_laid_out(log) { @is_laid_out(log) }
  }

  // The store forgets the release with this stamp, and the record that this entry leads to.
  claim every log: List<u8> {
    every record: Record {
      is_taken = record.time == stamp.time and record.kind == :release(stamp.serial)
      if @remembers(log, record) {
        (old self).remembers(log, record) and not is_taken
      } else {
        not (old self).remembers(log, record) or is_taken or record.is_at(log, entry.extent)
      }
    }
  }

  @current.take_up(stamp, entry, now)
  @generations.take_up(stamp)

  // A move may have been waiting for this release to expire.
  if stamp.time <= now and @planned?.time == stamp.time { @planned = none }
}

fn Store.keep_note(edit self, key: [u8], note: [u8], now: Moment) {
  proved require @unfinished.by_key.has(key)
  claim identical(@volume, old @volume) and identical(@generations, old @generations)
  claim @load() == (old self).load().after_note((old @unfinished).by_key[key], note)
  claim every log: List<u8> {
    every record: Record { @remembers(log, record) == (old self).remembers(log, record) }
  }

  claim every log: List<u8> {
    if (old self).is_sound(log) { @is_sound(log) }
  }

  @unfinished.set_note(key, note)
  @current.mark(now)
}

inline fn Store.record_outcome(edit self, record: Record, hash: u64, load_after: Load)
    fails Problem {
  proved require hash == key_hash(@volume, record.key)
  proved require record.kind is :reply(_) or record.kind == :release(@volume.tail)
  claim every log: List<u8> {
    if runs_on(log) and (old self).is_sound(log) {
      @is_laid_out(log) and every other: Record {
        @remembers(log, other)
          == ((old self).remembers(log, other) or (succeeds and other == record))
      }
    }
  }

  extent = @append(record, load_after)
  @unfinished.remove(record.key)
  @current.add(Entry { hash, extent }, record)
  prove every log: List<u8> {
    if runs_on(log) and (old self).is_sound(log) {
      record.is_at(log, extent) and every other: Record {
        other_hash = key_hash(@volume, other.key)
        @current.holds(log, other_hash, other)
          == ((old @current).holds(log, other_hash, other) or other == record)
      }
    }
  }
}

// Appends a record, if that leaves the reserve for the load that the store will then have.
inline fn Store.append(edit self, record: Record, load_after: Load) -> Extent fails Problem {
  spec before = old @volume
  spec reserve = load_after.reserve(before.root.settings)
  claim identical(@unfinished, old @unfinished)
    and identical(@current, old @current)
    and identical(@generations, old @generations)
  claim @volume.has_settings_of(before) and @volume.root.horizon >= before.root.horizon
  claim @volume.root.head == before.root.head and @volume.root.carried == before.root.carried
  claim if record.size() + reserve > before.room() {
    fails :full and identical(@volume, before)
  } else if fails {
    fails :disk_failed(_) and @volume.is_in_doubt and @volume.tail >= before.tail
  } else {
    result.position == before.tail and result.size == record.size() and @volume.tail == result.end()
  }

  claim every log: List<u8> {
    every other: Record { @remembers(log, other) == (old self).remembers(log, other) }
  }

  claim every log: List<u8> {
    if (old self).is_sound(log) { @is_sound(log) }
  }

  if record.size() + load_after.reserve(@volume.root.settings) > @volume.room() { fail :full }
  journal.append(edit @volume, record)
}

fn Store.intention_for(self, ticket: Ticket) -> read Intention fails Problem {
  intention = @unfinished.by_key.get(ticket.key) else fail :stale_ticket

  // Each store has its own secret, so another store's ticket has the wrong hash. A log that has
  // lost its end uses serials again, so the body and the time have to match too.
  if intention.serial != ticket.serial
      or intention.fingerprint != ticket.fingerprint
      or intention.began != ticket.began
      or ticket.hash != key_hash(@volume, ticket.key) {
    fail :stale_ticket
  }

  intention
}

fn Store.recall(self, key: [u8], hash: u64) -> Outcome? fails Problem {
  claim every log: List<u8> {
    if succeeds and reads_from(log) {
      match result {
        some(found) => @holds(log, hash, found.record()) and found.is_for(log, hash, key)
        none => every record: Record {
          if @holds(log, hash, record) { record.key != key }
        }
      }
    }
  }

  // The filters' cache misses overlap if they're all started first.
  probe = Probe.new(hash)
  for sealed in @sealed() { sealed.filter.prefetch(probe) }

  extents = @current.outcomes.extents_with(hash)
  recent = journal.find_outcome(@volume, extents, hash, key, @current.releases)
  if recent is not none { return recent }
  for at, sealed in reverse @sealed() {
    invariant every log: List<u8> {
      if reads_from(log) {
        every record: Record {
          if @current.holds(log, hash, record)
              or any done in at..@sealed().size { @sealed()[done].holds(log, hash, record) } {
            record.key != key
          }
        }
      }
    }

    if not sealed.filter.may_have(probe) { continue }
    older = sealed.index.find_outcome(@volume, hash, key, sealed.releases)
    if older is not none { return older }
  }

  none
}
