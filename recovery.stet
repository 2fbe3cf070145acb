// How opening rebuilds a store from its disk, and repairs what a crash or damage left there.

part of outcomes

// Writes a root that agrees with the records, which may have been written under one that's lost.
// That one may have moved the horizon, or dropped generations. It did drop any that has a key which
// was new since, and keeping that would give the key two outcomes.
fn Store.replace_lost_root(edit self, new_keys: [List<u8>]) fails Problem {
  var root = Root { ..@volume.root, horizon: max(@volume.root.horizon, @volume.tail) }, dropped = 0
  for at, sealed in @sealed() {
    if new_keys.any(key => has_readable_outcome(sealed, @volume, key)) {
      root.head = sealed.summary.end()
      dropped = at + 1
    }
  }

  @volume.commit(root)
  @generations.remove_oldest(dropped)
}

// A damaged outcome can stay. Its generation can't be moved, so a newer one is always found first.
fn has_readable_outcome(sealed: Sealed, volume: Volume, key: [u8]) -> Bool fails Problem {
  hash = key_hash(volume, key)
  if not sealed.filter.may_have(Probe.new(hash)) { return false }
  found = sealed.index.find_outcome(volume, hash, key, sealed.releases) catch :damaged { none }
  found is not none
}
