// The terms that the store's claims are written in.

part of outcomes

// The sealed generations end one after another, between the log's head and the current generation.
spec fn Store.is_in_order(self) -> Bool {
  root = @volume.root
  root.head <= root.carried.position <= @volume.tail and every j in 0..@sealed.size {
    root.head <= @sealed[j].end() <= root.carried.position
      and every i in 0..j { @sealed[i].end() <= @sealed[j].end() }
  }
}

// There's room to finish each accepted request and then to seal, unless there's nothing to seal.
// Dropping the current generation would also pay for the next one's copy of those requests.
spec fn Store.has_reserve(self) -> Bool {
  root = @volume.root
  load = @load()
  @is_in_order()
    and (load.reserve(root.settings) <= @volume.room() or load.replies + load.unfinished == 0)
    and carried_overhead * load.unfinished + load.key_bytes <= @volume.tail - root.carried.position
}
