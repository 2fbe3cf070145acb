import ../device { Device }
import ../simulated_disk { SimulatedDisk }
import ./fixtures { new_volume }
import ./root as roots

with Device = SimulatedDisk.new(20_000)

// Writes an index in which each entry's position is its place in the list, and reads it back.
fn stored_index(edit volume: Volume, hashes: [u64]) -> Index {
  entries = List.filled_by(hashes.size, at => Entry {
    hash: hashes[at],
    extent: Extent { position: at, size: 1 },
  })

  var pages = List<u8>(), summary = List<u8>()
  build(entries, volume.tail, edit pages).put(edit summary)
  expect pages.size + summary.size == stored_size(hashes.size)
  _ = volume.append(pages)
  var reader = fields.Reader { rest: summary }
  Index.read(edit reader)
}

fn offered(index: Index, volume: Volume, hash: u64) -> List<Int> {
  var positions = List<Int>()
  (first, end) = index.pages_for(hash)
  for page in first..end {
    for extent in index.extents_with(volume, page, hash) { positions.push(extent.position) }
  }

  positions.sorted()
}

test "a search is offered exactly the records with its hash" (repeats: [u8; 4]) {
  var volume = new_volume(), hashes = List<u64>()
  for step, count in repeats { hashes.grow_by(count % 100, u64(2 * step + 1)) }
  index = stored_index(edit volume, hashes)
  for hash in u64(0)..9 {
    expect offered(index, volume, hash)
      == List.filled_by(hashes.size, at => at).filter(at => hashes[at] == hash)
  }
}

test "a search for a hash inside a page reads only that page" {
  var volume = new_volume()
  index = stored_index(edit volume, List.filled_by(500, at => u64(at)))
  reads = Device.counts.reads
  expect offered(index, volume, 300) == [300]
  expect Device.counts.reads == reads + 1
}

test "a damaged page isn't taken to mean that a key is absent" {
  var volume = new_volume()
  index = stored_index(edit volume, [5, 6])
  Device.damage(roots.area_size + each(0..volume.tail))
  expect offered(index, volume, 5) fails :damaged
}
