// A split-block Bloom filter. A key sets one bit in each of a block's eight words, so testing it
// costs one cache miss.

import ./fields
import ./problem { Problem }

type Block = [u32; 8]

const block_bits = 256
const block_size = 32

// Odd multipliers, which each pick a different five bits from a hash.
const salts: Block = [
  0x47b6_137b, 0x4497_4d91, 0x8824_ad5b, 0xa2b7_289d,
  0x7054_95c7, 0x2df1_424b, 0x9efc_4947, 0x5c6b_fb31,
]

// A hash with its bits worked out, so that one search can test many filters.
pub type Probe { pub readonly hash: u64, mask: Block }

pub fn Probe.new(hash: u64) -> Probe {
  var mask = [u32(0); 8]
  for k in 0..8 { mask[k] = u32(1) << ((u32.wrap(hash) *% salts[k]) >> 27) }
  Probe { hash, mask }
}

pub type Filter { blocks: List<Block> } where blocks.size > 0

pub fn Filter.new(bits: Size) -> Filter {
  Filter { blocks: List.filled(block_count(bits), [u32(0); 8]) }
}

pub fn Filter.add(edit self, probe: Probe) {
  // A filter never hides a key that's there.
  claim @may_have(probe)
  claim every other: Probe {
    if (old self).may_have(other) { @may_have(other) }
  }

  claim @size_on_disk() == (old self).size_on_disk()

  at = @block_for(probe)
  @blocks[at] = with_bits(@blocks[at], probe.mask)
}

// False only if the probe was never added.
pub fn Filter.may_have(self, probe: Probe) -> Bool {
  has_bits(@blocks[@block_for(probe)], probe.mask)
}

// Starts loading the block that `may_have` will need.
pub fn Filter.prefetch(self, probe: Probe) { @blocks.prefetch(@block_for(probe)) }

// The bytes that `put` writes for a filter that was made with this many bits.
pub fn stored_size(bits: Size) -> Int { 8 + block_size * block_count(bits) }

pub spec fn Filter.size_on_disk(self) -> Int { 8 + block_size * @blocks.size }

pub fn Filter.put(self, edit out: List<u8>) {
  claim out.size == old out.size + @size_on_disk() and appears_at(out, old out, 0)

  fields.put_number(edit out, block_size * @blocks.size)
  for block in @blocks { out.put_le32s(block, word => word) }
}

pub fn Filter.read(edit reader: fields.Reader) -> Filter fails Problem {
  bytes = reader.sized_bytes()
  if bytes.size < block_size or bytes.size % block_size != 0 { fail :damaged }
  var blocks = List.filled(bytes.size / block_size, [u32(0); 8])
  for at, edit block in blocks {
    for k in 0..8 { block[k] = bytes.load_le32(block_size * at + 4 * k) }
  }

  Filter { blocks }
}

fn block_count(bits: Size) -> Int { bits / block_bits + 1 }

// The hash's high bits choose the block, and its low bits made the mask.
fn Filter.block_for(self, probe: Probe) -> Int { Int(probe.hash.mul_high(u64(@blocks.size))) }

fn with_bits(block: Block, mask: Block) -> Block {
  claim has_bits(result, mask)
  claim every other: Block {
    if has_bits(block, other) { has_bits(result, other) }
  }

  var out = block
  for k in 0..8 { out[k] |= mask[k] }
  out
}

fn has_bits(block: Block, mask: Block) -> Bool {
  claim result == every k in 0..8 { (mask[k] & ~block[k]) == 0 }

  var missing: u32 = 0
  for k in 0..8 { missing |= mask[k] & ~block[k] }
  missing == 0
}
