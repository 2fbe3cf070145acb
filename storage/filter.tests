import random

test "a filter has every hash that was added, even once it's stored" (hashes: [u64], bits: u16) {
  var filter = Filter.new(bits), out = List<u8>()
  for hash in hashes { filter.add(Probe.new(hash)) }
  filter.put(edit out)
  expect out.size == stored_size(bits)

  var reader = fields.Reader { rest: out }
  again = Filter.read(edit reader)
  expect again == filter
  expect hashes.all(hash => again.may_have(Probe.new(hash)))
}

test "at 18 bits a key, about one absent key in a thousand gets through" {
  var filter = Filter.new(18 * 5000), rng = random.new(1), passed = 0
  for _ in 0..5000 { filter.add(Probe.new(rng.next())) }
  for _ in 0..50_000 { passed += Int(filter.may_have(Probe.new(rng.next()))) }
  expect passed <= 60
}
