test "a search is offered exactly the records with its hash" (seeds: [u8]) {
  // These hashes often repeat, and crowd both ends of the table.
  hashes = seeds.map(seed => u64(seed % 32) -% 16)
  var table = Table.new()
  for position, hash in hashes {
    table.add(Entry { hash, extent: Extent { position, size: 1 } })
  }

  for hash in hashes + [u64(99)] {
    offered = table.extents_with(hash).map(extent => extent.position)
    expect offered.sorted()
      == List.filled_by(hashes.size, at => at).filter(at => hashes[at] == hash)
  }
}

test "entries are still found after the table has grown" {
  var table = Table.new()
  for position in 0..1000 {
    table.add(Entry { hash: u64(position) << 54, extent: Extent { position, size: 1 } })
  }

  for position in 0..1000 {
    expect table.extents_with(u64(position) << 54) == [Extent { position, size: 1 }]
  }
}

test "removing an entry leaves every other one to be found" (seeds: [u8; 47], removed: [u8]) {
  var table = Table.new(), entries = List<Entry>()
  for position, seed in seeds {
    entry = Entry { hash: (u64(seed % 16) -% 8) <<% 59, extent: Extent { position, size: 1 } }
    table.add(entry)
    entries.push(entry)
  }

  for choice in removed.first_items(entries.size) {
    gone = entries.remove(Int(choice) % entries.size)
    for _ in 0..2 { table.remove(gone) }
    expect table.size == entries.size and not table.extents_with(gone.hash).has(gone.extent)
    for entry in entries { expect table.extents_with(entry.hash).has(entry.extent) }
  }
}
