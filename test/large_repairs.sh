#!/bin/sh
# Repairs a volume of the largest size, one with damage in 64,000 chunks, and a full one with damage
# in 40,000. It's a user's program, since no code in the package may write around the dirty flags,
# as doing damage has to.
set -eu

package=$PWD
user=$(mktemp -d)
trap 'rm -rf "$user"' EXIT
cd "$user"
stet new . tool empty > /dev/null
stet add "$package" shop/chunkfs > /dev/null

cat > src/main.stet << 'END'
import shop/chunkfs { Repair, Shape, Volume }
import shop/chunkfs/device { Device, SimulatedDisk, block_size }

fn rot(shape: Shape, chunks: Size, chunk: Size, slot: Size) {
  Device.write(Device.block_count() - (chunks - chunk) * shape.chunk_blocks() + slot, [u8(1); block_size])
}

fn timed_repair(edit volume: Volume) -> Repair {
  start = Clock.monotonic()
  report = volume.repair()
  Log.line("the repair took {Clock.monotonic() - start}")
  report
}

fn lose_one_name(chunks: chunkfs.ChunkCount, orders: Size) {
  with Device = SimulatedDisk(Shape {}.disk_blocks(chunks)) {
    var volume = Volume.format()
    volume.make_directory("/orders")
    for number in 0..orders {
      volume.create("/orders/{number}")
      volume.append("/orders/{number}", "order {number}")
    }

    volume.sync()
    rot(Shape {}, chunks, 0, 4)
    Console.print("{timed_repair(edit volume)}")
    Console.print("{volume.list("/orders").size} and {volume.read("/lost+found/0.3").utf8_lossy()}")
  }
}

fn lose_every_other_part(chunks: chunkfs.ChunkCount) {
  shape = Shape { records: 4, data_blocks: 1 }
  with Device = SimulatedDisk(shape.disk_blocks(chunks)) {
    var volume = Volume.format(shape)
    volume.create("/a")
    volume.resize("/a", chunks * block_size)
    volume.sync()
    for chunk in 1..chunks by 2 { rot(shape, chunks, chunk, 0) }

    report = timed_repair(edit volume)
    Console.print("{report.found.size} found, {volume.check_all().free_blocks} blocks free")
  }
}

// Each chunk is filled by a directory and its files, and slot 4 has the first file's name.
fn lose_names_with_no_free_record(chunks: chunkfs.ChunkCount) {
  shape = Shape { records: 7, data_blocks: 1 }
  with Device = SimulatedDisk(shape.disk_blocks(chunks)) {
    var volume = Volume.format(shape)
    for number in 0..chunks {
      volume.make_directory("/{number}")
      for name in ["a", "b"] { volume.create("/{number}/{name}") }
    }

    free = volume.check_all().free_records
    for chunk in 0..chunks { rot(shape, chunks, chunk, 4) }
    found = timed_repair(edit volume).found
    Console.print("{free} records free, {found.size} found, such as {found[0]}")
  }
}

fn main() {
  lose_one_name(chunkfs.max_chunks, 100_000)
  lose_every_other_part(128_000)
  lose_names_with_no_free_record(40_000)
}
END

stet build src/main.stet -o repairs > /dev/null
./repairs > printed
diff - printed << 'END'
Repair { damaged_chunks: [0], cut: [], found: ["/lost+found/0.3"] }
99999 and order 0
63999 found, 64000 blocks free
0 records free, 40000 found, such as /0.3
END
