// Volumes that several tests start from, and ways to fill and to check them. Their chunks are
// medium ones.

import chunkfs { Problem, Volume }
import chunkfs/device { block_size }
import ./format { medium }

pub fn blocks_of(letter: Str, count: Size) -> List<u8> {
  letter.repeat(count * block_size).into_bytes()
}

pub fn add_file(edit volume: Volume, path: Str, bytes: [u8]) {
  volume.create(path)
  volume.append(path, bytes)
}

// Adds new files and directories to a directory, until there's no room or it meets damage.
pub fn fill_with_strangers(directory: Str, most: Size = Size.largest()) fails Problem {
  var volume = Volume.mount()
  for number in 0..most {
    path = "{directory}/stranger {number}"
    if number % 3 == 0 {
      volume.make_directory(path)
    } else {
      volume.create(path)
      volume.append(path, path)
    }

    volume.sync()
  }
}

// Returns the free records and blocks, once the whole volume has passed its check.
pub fn free_space(edit volume: Volume) -> (Int, Int) {
  survey = volume.check_all()
  (survey.free_records, survey.free_blocks)
}

// Orders 18 to 24 are in chunk 3, where slots 0 to 2 have order 18, a part of /orders and "18".
pub fn open_shop() -> Volume {
  var volume = Volume.format(medium.shape())
  for path in ["/orders", "/logs"] { volume.make_directory(path) }
  volume.create("/logs/day")
  for number in 0..40 {
    volume.create("/orders/{number}")
    volume.append("/orders/{number}", "order {number}")
  }

  volume.sync()
  volume
}

// Expects a directory to have just these of the shop's orders.
pub fn expect_orders(edit volume: Volume, directory: Str, is_there: fn(Int) -> Bool) {
  names = List.filled_by(40, number => number).filter(is_there).map(number => "{number}")
  expect volume.list(directory) == names.sorted()
  for name in names {
    expect volume.read("{directory}/{name}") == "order {name}".bytes
  }
}

pub const full_volume_orders = 149

// On 20 chunks, this has no free record. Slot 2 has the name /orders in chunk 0, and the name
// /orders/20 in chunk 3.
pub fn full_volume() -> Volume {
  var volume = Volume.format(medium.shape())
  volume.make_directory("/orders")
  for number in 0..full_volume_orders { volume.create("/orders/{number}") }
  expect volume.check_all().free_records == 0
  volume
}

// On one chunk, the names "0" to "6" are then in slots 2, 4 and so on, and "x" is in 15.
pub fn use_every_record() {
  var volume = Volume.format(medium.shape())
  for number in 0..=6 { volume.create("/{number}") }
  volume.link("/0", "/x")
  expect volume.check_all().free_records == 0
}

// Slots 1 to 4 of chunk 0 then have /keep, its name, /keep/a and its name.
pub fn keep_one_sled() -> Volume {
  var volume = Volume.format(medium.shape())
  volume.make_directory("/keep")
  volume.create("/keep/a")
  volume.append("/keep/a", "one sled")
  volume.sync()
  volume
}
