// The disk that a store lives on, as a fixed run of bytes.

pub module

pub data DeviceError { reason: Text }

DeviceError is Shown {
  fn text(self) -> Text { @reason }
}

// A read sees every earlier write. If the power fails, the bytes of a write that wasn't synced may
// be old, new or garbage, in any mix, but no other byte may change.
pub port Device {
  size() readonly -> Size
  read(offset: Size, edit into: [u8]) fails DeviceError
  write(offset: Size, bytes: [u8]) keeps fails DeviceError

  // Once this returns, whatever a read would see survives a power failure.
  sync() keeps fails DeviceError
}
