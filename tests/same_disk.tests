// Compares the simulated disk with its plain version.

import random { Rng }
import chunkfs/device { Device, SimulatedDisk, block_size }
import ./plain/disk as plain_disk

type Disks { fast: SimulatedDisk, plain: plain_disk.SimulatedDisk }

// The blocks that are used lie across the edges of pages.
const start = (1 << 40) - 300

// Returns a block of noise, of zeros, of noise and then zeros, or with zeros here and there.
fn random_block(edit rng: Rng) -> List<u8> {
  var block = rng.bytes(block_size)
  match rng.below(4) {
    0 => block[rng.below(2) * rng.below(block_size)..].fill(0)
    1 => for _ in 0..rng.below(1 << rng.below(9)) { block[rng.below(64) * 8..][..8].fill(0) }
    else => {}
  }

  block
}

fn Disks.write(edit self, first: Size, bytes: [u8]) {
  with Device = edit @fast { Device.write(first, bytes) }
  with Device = edit @plain { Device.write(first, bytes) }
}

fn Disks.flush(edit self) {
  with Device = edit @fast { Device.flush() }
  with Device = edit @plain { Device.flush() }
}

fn Disks.compare(edit self, first: Size, count: Size) {
  var fast = List.filled(count * block_size, u8(1)), plain = List.filled(count * block_size, u8(2))
  with Device = edit @fast { Device.read(first, edit fast) }
  with Device = edit @plain { Device.read(first, edit plain) }
  expect fast == plain
  expect @fast.blocks_read == @plain.blocks_read and @fast.blocks_written == @plain.blocks_written
}

fn new_disks() -> Disks {
  Disks { fast: SimulatedDisk(1 << 41), plain: plain_disk.SimulatedDisk(1 << 41) }
}

test "a disk and its copies hold the same bytes as the plain ones" (seed: Int) {
  set_time_limit(120s)
  var rng = random.new(seed), disks = new_disks(), copies = List<Disks>()
  for _ in 0..100 {
    first = start + rng.below(1 << rng.below(10))
    count = rng.below(1 << rng.below(7))
    match rng.below(12) {
      0 => disks.flush()
      1 => {
        disks.fast.crash(first)
        disks.plain.crash(first)
      }
      2 => copies.push(disks)
      3..=5 => disks.compare(first, count)
      else => disks.write(first, List.filled_by(count, _ => random_block(edit rng)).flatten())
    }
  }

  copies.push(disks)
  for edit kept in copies { kept.compare(start - 1, 600) }
}

test "megabytes of blocks hold the same bytes as the plain disk's, and again when overwritten" {
  var rng = random.new(1), disks = new_disks()
  for _ in 0..3 {
    disks.write(start, rng.bytes(5000 * block_size))
    disks.compare(start, 5000)
    for number in 4000..8000 { disks.write(start + number, random_block(edit rng)) }
    disks.flush()
    disks.compare(start, 8001)
  }
}
