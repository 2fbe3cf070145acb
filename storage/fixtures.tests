import ./settings { Settings }
import ./volume as volumes { Volume }

// Formats the test's disk.
pub fn new_volume() -> Volume {
  volumes.create(Settings {}, [u8(7); 16])
  volumes.open()
}
