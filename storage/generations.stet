// The sealed generations, as a queue. It isn't a Deque, since each request searches them all, and
// that's much faster in one slice.

import ./generation { Sealed }
import ./releases { Stamp }

// The first `removed` items are waiting to be cleared away.
pub type Generations { items: List<Sealed>, removed: Size = 0 } where removed <= items.size

pub fn Generations.new(take oldest_first: List<Sealed>) -> Generations {
  Generations { items: oldest_first }
}

pub fn Generations.oldest_first(self) -> [Sealed] { @items[@removed..] }

pub fn Generations.append(edit self, take newer: List<Sealed>) {
  claim identical(@oldest_first(), (old self).oldest_first() + old newer)

  @items.append(newer)
}

// Clearing them away shifts the rest, so it waits until that's no more than 64 for each.
pub fn Generations.remove_oldest(edit self, count: Size) {
  require count <= @oldest_first().size
  claim identical(@oldest_first(), (old self).oldest_first()[count..])

  @removed += count
  if @items.size - @removed <= 64 * @removed {
    removed = replace(edit @removed, 0)
    @items.remove_range(0, removed)
  }
}

pub fn Generations.take_up(edit self, stamp: Stamp) {
  for edit sealed in @items[@removed..] { sealed.take_up(stamp) }
}
