// The terms that the store's claims are written in.

part of outcomes

// The sealed generations end one after another, between the log's head and the current generation.
spec fn Store.is_in_order(self) -> Bool {
  root = @volume.root
  root.head <= root.carried.position <= @volume.tail and every j in 0..@sealed.size {
    root.head <= @sealed[j].end() <= root.carried.position
      and every i in 0..j { @sealed[i].end() <= @sealed[j].end() }
  }
}

// There's room to finish each accepted request and then to seal, unless there's nothing to seal.
// Dropping the current generation would also pay for the next one's copy of those requests.
spec fn Store.has_reserve(self) -> Bool {
  root = @volume.root
  load = @load()
  @is_in_order()
    and (load.reserve(root.settings) <= @volume.room() or load.replies + load.unfinished == 0)
    and carried_overhead * load.unfinished + load.key_bytes <= @volume.tail - root.carried.position
}

// True if a search of some generation finds the entry.
spec fn Store.has(self, log: [u8], entry: Entry) -> Bool {
  @current.replies.has(entry) or any sealed in @sealed { sealed.has(log, entry) }
}

// Each generation keeps to its own part of the log, and knows the time of its latest reply.
spec fn Store.is_laid_out(self, log: [u8]) -> Bool {
  root = @volume.root
  @is_in_order()
    and root.carried.is_within(root.head, @volume.tail)
    and @current.is_bounded(log, root.carried.position, @volume.tail)
    and every at, sealed in @sealed {
      sealed.is_bounded(log, if at == 0 { root.head } else { @sealed[at - 1].end() })
    }
}

// The store still has each reply that it had before, unless that reply's own period is over.
spec fn Store.keeps_replies_of(self, before: Store, log: [u8], now: Moment) -> Bool {
  retention = before.volume.root.settings.retention
  every entry: Entry {
    every record: Record {
      if before.has(log, entry)
          and record.is_at(log, entry.extent)
          and now - record.time <= retention {
        @has(log, entry)
      }
    }
  }
}

spec fn Store.adds_nothing_to(self, before: Store, log: [u8]) -> Bool {
  every entry: Entry {
    if @has(log, entry) { before.has(log, entry) }
  }
}

// No reply, index or summary that the store has is in the part of the log that's free.
pub proof fn needs_nothing_that_is_free(store: Store, log: [u8]) {
  require store.is_laid_out(log)

  spec head = store.volume.root.head
  spec tail = store.volume.tail
  claim every entry: Entry {
    if store.has(log, entry) { entry.extent.is_within(head, tail) }
  }

  claim every sealed in store.sealed {
    sealed.index.pages.is_within(head, tail) and sealed.summary.is_within(head, tail)
  }
}
