// The fields that the store's formats are made of. Numbers are little-endian.

import crc
import ./problem { Problem }

pub const checksum_size = 4

pub fn put_number(edit out: List<u8>, number: Int) { out.put_le_i64(number) }

pub fn put_moment(edit out: List<u8>, moment: Moment) { out.put_le_i64(moment.micros()) }

pub fn put_sized_bytes(edit out: List<u8>, bytes: [u8]) {
  put_number(edit out, bytes.size)
  out.extend(bytes)
}

// Ends a block that begins at `out[from]`, and will be written at `position`. The checksum covers
// the position too, so that a block from the ring's last lap doesn't pass.
pub fn put_checksum(edit out: List<u8>, position: Size, from: Size) {
  out.put_le32(checksum(position, out[from..]))
}

pub fn checksum(position: Size, bytes: [u8]) -> u32 {
  crc.crc32c(crc.crc32c(0, u64(position).le_bytes()), bytes)
}

// Reads fields in order, from bytes that have passed their checksum. So a field that's missing or
// out of range is damage.
pub data Reader { rest: [u8] }

pub fn Reader.bytes(edit self, size: Size) -> [u8] fails Problem {
  claim if succeeds { result.size == size and @rest.size == old @rest.size - size }

  if size > @rest.size { fail :damaged }
  bytes = @rest[..size]
  @rest = @rest[size..]
  bytes
}

pub fn Reader.array<n>(edit self) -> [u8; n] fails Problem {
  var array = [u8(0); n]
  array.copy_from(@bytes(n))
  array
}

pub fn Reader.u64(edit self) -> u64 fails Problem { @bytes(8).load_le64(0) }

pub fn Reader.number(edit self) -> Int fails Problem { Int.wrap(@u64()) }

pub fn Reader.size(edit self) -> Size fails Problem { Size.of(@number()) else fail :damaged }

pub fn Reader.moment(edit self) -> Moment fails Problem {
  Moment.checked_from_micros(@number()) else fail :damaged
}

pub fn Reader.sized_bytes(edit self) -> [u8] fails Problem { @bytes(@size()) }
