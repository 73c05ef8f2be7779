// What the tests of a repair share: a shop's volume, and a checked repair.

import chunkfs { Repair, Volume }
import chunkfs/device { Device, block_size }
import ./kit/format { medium }

pub fn blocks_of(letter: Str, count: Size) -> List<u8> {
  letter.repeat(count * block_size).into_bytes()
}

// Orders 18 to 24 are in chunk 3, where slots 0 to 2 have order 18, a part of /orders and "18".
pub fn open_shop() -> Volume {
  var volume = Volume.format(medium.shape())
  for path in ["/orders", "/logs"] { volume.make_directory(path) }
  volume.create("/logs/day")
  for number in 0..40 {
    volume.create("/orders/{number}")
    volume.append("/orders/{number}", "order {number}")
  }

  volume.sync()
  volume
}

// On one chunk, the names "0" to "6" are then in slots 2, 4 and so on, and "x" is in 15.
pub fn use_every_record() {
  var volume = Volume.format(medium.shape())
  for number in 0..=6 { volume.create("/{number}") }
  volume.link("/0", "/x")
  expect volume.check_all().free_records == 0
}

// Slots 1 to 4 of chunk 0 then have /keep, its name, /keep/a and its name.
pub fn keep_one_sled() -> Volume {
  var volume = Volume.format(medium.shape())
  volume.make_directory("/keep")
  volume.create("/keep/a")
  volume.append("/keep/a", "one sled")
  volume.sync()
  volume
}

// Expects a directory to have just these of the shop's orders.
pub fn expect_orders(edit volume: Volume, directory: Str, is_there: fn(Int) -> Bool) {
  names = List.filled_by(40, number => number).filter(is_there).map(number => "{number}")
  expect volume.list(directory) == names.sorted()
  for name in names {
    expect volume.read("{directory}/{name}") == "order {name}".bytes
  }
}

// Passes reads on to the device around it, and allows nothing else.
type ReadOnly {}

ReadOnly is Device {
  fn block_count(self) -> Size { Device.block_count() }

  fn read(self, first: Size, edit into: [u8]) { Device.read(first, edit into) }

  fn write(self, _first: Size, _bytes: [u8]) { panic("expected no write") }

  fn flush(self) { panic("expected no flush") }

  fn erase(self) { panic("expected no erase") }
}

// Repairs a synced volume. A preview has to agree, and nothing may be left for a second repair.
pub fn checked_repair(edit volume: Volume, suspects: [Int] = []) -> Repair {
  previewed = with Device = ReadOnly {} {
    volume.preview_repair(suspects) catch :no_space {
      expect volume.repair(suspects) fails :no_space
      fail chunkfs.Problem.no_space
    }
  }

  expect volume.repair(suspects) == previewed
  with Device = ReadOnly {} {
    _ = volume.check_all()
    expect volume.repair(suspects) == Repair {}
  }

  expect Volume.mount().recovery.dirty_chunks.is_empty()
  previewed
}
