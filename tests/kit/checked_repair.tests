// A repair, together with the checks that every repair has to pass.

import chunkfs { Repair, Volume }
import chunkfs/device { Device }

// Passes reads on to the device around it, and allows nothing else.
type ReadOnly {}

ReadOnly is Device {
  fn block_count(self) -> Size { Device.block_count() }

  fn read(self, first: Size, edit into: [u8]) { Device.read(first, edit into) }

  fn write(self, _first: Size, _bytes: [u8]) { panic("expected no write") }

  fn flush(self) { panic("expected no flush") }

  fn erase(self) { panic("expected no erase") }
}

// Repairs a synced volume. A preview has to agree, and nothing may be left for a second repair.
pub fn checked_repair(edit volume: Volume, suspects: [Int] = []) -> Repair {
  previewed = with Device = ReadOnly {} {
    volume.preview_repair(suspects) catch :no_space {
      expect volume.repair(suspects) fails :no_space
      fail chunkfs.Problem.no_space
    }
  }

  expect volume.repair(suspects) == previewed
  with Device = ReadOnly {} {
    _ = volume.check_all()
    expect volume.repair(suspects) == Repair {}
  }

  expect Volume.mount().recovery.dirty_chunks.is_empty()
  previewed
}
