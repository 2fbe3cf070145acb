// The terms that the store's claims are written in.

part of outcomes

// True if a sync has followed each of the call's writes.
spec fn has_synced_each_write() -> Bool {
  after device.Device.write returned _ { device.Device.sync returned _ }
}

// The sealed generations lie between the log's head and the current generation.
spec fn Store.is_in_order(self) -> Bool {
  root = @volume.root
  root.head <= root.carried.position <= @volume.tail
    and are_in_order(@sealed(), root.head, root.carried.position)
}

// True if the generations end one after another, between the two positions.
spec fn are_in_order(sealed: [Sealed], start: Int, end: Int) -> Bool {
  every j in 0..sealed.size {
    start <= sealed[j].end() <= end and every i in 0..j { sealed[i].end() <= sealed[j].end() }
  }
}

// There's room to finish each accepted request and then to seal, unless there's nothing to seal.
// Dropping the current generation would also pay for the next one's copy of those requests.
spec fn Store.has_reserve(self) -> Bool {
  root = @volume.root
  load = @load()
  @is_in_order()
    and @unfinished.reply_room == root.settings.reply_room
    and (load.reserve(root.settings) <= @volume.room() or load.outcomes + load.unfinished == 0)
    and (load.unfinished == 0 or @unfinished.carried_size() <= @volume.tail - root.carried.position)
}

// True if there's room to end the generation with these bytes and a copy of the unfinished
// requests.
spec fn Store.can_afford(self, out: [u8], dropped: Size) -> Bool {
  root = @volume.root
  room = @volume.room() - out.size - @unfinished.carried_size()
  head = if dropped == 0 { root.head } else { @sealed()[dropped - 1].end() }
  room >= 0 and @load().after_seal().reserve(root.settings) <= room + head - root.head
}

// What each step of a call keeps, even if it fails. The settings stay, neither the tail nor the
// horizon goes back, and the reserve is whole unless the store has to be opened again.
spec fn Store.carries_on_from(self, before: Store) -> Bool {
  @volume.has_settings_of(before.volume)
    and @volume.tail >= before.volume.tail
    and @volume.root.horizon >= before.volume.root.horizon
    and (not before.has_reserve() or @has_reserve() or @volume.is_in_doubt)
}

spec fn Store.has_nothing_ahead_of(self, now: Moment) -> Bool {
  @current.latest() <= now and every sealed in @sealed() { sealed.latest() <= now }
}

// True if a search of some generation finds the entry.
spec fn Store.has(self, log: [u8], entry: Entry) -> Bool {
  @current.outcomes.has(entry) or any sealed in @sealed() { sealed.has(log, entry) }
}

// Each generation keeps to its own part of the log, and knows the time of its latest reply.
spec fn Store.is_laid_out(self, log: [u8]) -> Bool {
  root = @volume.root
  @is_in_order()
    and root.carried.is_within(root.head, @volume.tail)
    and @current.is_bounded(log, root.carried.position, @volume.tail)
    and @current.has_serials_before(log, @volume.tail)
    and are_bounded(@sealed(), log, root.head)
}

// True if each generation keeps to the log after the one before it, and the first to that after
// `start`.
spec fn are_bounded(sealed: [Sealed], log: [u8], start: Int) -> Bool {
  every at, one in sealed {
    one.is_bounded(log, if at == 0 { start } else { sealed[at - 1].end() })
  }
}

// True if a search for the record's key is led to it, and it isn't a release that has been taken
// up.
spec fn Store.remembers(self, log: [u8], record: Record) -> Bool {
  @holds(log, key_hash(@volume, record.key), record)
}

spec fn Store.holds(self, log: [u8], hash: u64, record: Record) -> Bool {
  @current.holds(log, hash, record) or any sealed in @sealed() { sealed.holds(log, hash, record) }
}

// A key is unfinished, or has one outcome, or is unknown.
spec fn Store.has_one_outcome_each(self, log: [u8]) -> Bool {
  every record: Record {
    if @remembers(log, record) {
      not @unfinished.by_key.has(record.key) and every other: Record {
        if @remembers(log, other) and other.key == record.key { other == record }
      }
    }
  }
}

// Taking up one key's release can't cancel another's.
spec fn Store.has_distinct_releases(self, log: [u8]) -> Bool {
  every record: Record {
    if @remembers(log, record) and record.kind is :release(serial) {
      serial < @volume.tail and every other: Record {
        if @remembers(log, other) and other.kind == record.kind { other.key == record.key }
      }
    }
  }
}

// What the claims about outcomes start from. That opening gives such a store is only tested.
spec fn Store.is_sound(self, log: [u8]) -> Bool {
  @is_laid_out(log) and @has_one_outcome_each(log) and @has_distinct_releases(log)
}

// True if the store remembers the outcome, and its retention period isn't over.
spec fn Store.owes(self, log: [u8], record: Record, now: Moment) -> Bool {
  @remembers(log, record)
    and now.micros() <= record.time.micros() + @volume.root.settings.retention.micros()
}

spec fn Store.keeps_outcomes_of(self, before: Store, log: [u8], now: Moment) -> Bool {
  every record: Record {
    if before.owes(log, record, now) { @owes(log, record, now) }
  }
}

spec fn Store.adds_nothing_to(self, before: Store, log: [u8]) -> Bool {
  every record: Record {
    if @remembers(log, record) { before.remembers(log, record) }
  }
}

// What each step of expiry keeps. The store is still laid out, and has the same outcomes, less some
// whose period is over.
spec fn Store.loses_only_expired(self, before: Store, log: [u8], now: Moment) -> Bool {
  @is_laid_out(log) and @keeps_outcomes_of(before, log, now) and @adds_nothing_to(before, log)
}

spec fn Store.adds_no_release_to(self, before: Store, log: [u8]) -> Bool {
  every record: Record {
    if @remembers(log, record) and record.kind is :release(_) { before.remembers(log, record) }
  }
}

// True if the ticket's key has an attempt with the ticket's own body, time and serial.
spec fn Ticket.is_for(self, unfinished: Unfinished) -> Bool {
  unfinished.by_key.get(@key) is some(attempt)
    and attempt.fingerprint == @fingerprint
    and attempt.began == @began
    and attempt.serial == @serial
}

// True if the ticket's attempt has just begun, and no other unfinished request has changed.
spec fn Store.has_begun(
  self,
  before: Store,
  ticket: Ticket,
  fingerprint: Fingerprint,
  now: Moment,
) -> Bool {
  attempt = Intention {
    fingerprint,
    began: now,
    serial: ticket.serial,
    room: before.volume.root.settings.reply_room,
    is_running: true,
  }

  ticket.serial == before.volume.tail
    and ticket.is_for(@unfinished)
    and @unfinished.by_key.get(ticket.key) == attempt
    and every other, intention in before.unfinished.by_key {
      @unfinished.by_key.get(other) == intention
    }
}

// No outcome, index or summary that the store has is in the part of the log that's free.
pub proof fn needs_nothing_that_is_free(store: Store, log: [u8]) {
  require store.is_laid_out(log)

  spec head = store.volume.root.head
  spec tail = store.volume.tail
  claim every entry: Entry {
    if store.has(log, entry) { entry.extent.is_within(head, tail) }
  }

  claim every sealed in store.sealed() {
    sealed.index.pages.is_within(head, tail) and sealed.summary.is_within(head, tail)
  }
}

// A store with nothing in its log meets the conditions of the other claims.
pub proof fn starts_sound(store: Store, log: [u8]) {
  spec root = store.volume.root

  require root.head == 0, root.carried == Extent { position: 0, size: 0 }, store.volume.tail == 0
  require store.sealed().is_empty(), store.current.span is none, store.unfinished.by_key.size == 0
  require store.unfinished.reply_room == root.settings.reply_room

  claim store.is_sound(log) and store.has_reserve()
}
