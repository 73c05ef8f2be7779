#!/bin/sh
# Adds the package to a new program, as a user would, and prints all that its calls can return.
# The tests can't see this, since the compiler prints less of a package that has been installed.
set -eu

package=$PWD
user=$(mktemp -d)
trap 'rm -rf "$user"' EXIT
cd "$user"
stet new . tool empty > /dev/null
stet add "$package" shop/chunkfs > /dev/null

cat > src/main.stet << 'END'
import shop/chunkfs { Problem, Shape, Volume }
import shop/chunkfs/device { Device, SimulatedDisk, block_size }

fn main() {
  shape = Shape { records: 16, data_blocks: 100 }
  with Device = SimulatedDisk(shape.disk_blocks(4)) {
    var volume = Volume.format(shape)
    volume.create("/a")
    Console.print("{volume.check_all()}")
    Console.print("{volume.info("/a")} {volume.list("/")} {volume.chunks_of("/a")}")
    Console.print("{shape} {Problem.damaged_chunk(1)}")

    volume.append("/a", "lost")
    Device.write(2 + 15, [u8(1); block_size])  // This is the last slot of chunk 0.
    Console.print("{Volume.mount().recovery}")

    Device.write(2 + 1, [u8(1); block_size])  // This is the head of /a.
    volume = Volume.mount()
    Console.print("{volume.preview_repair().cut}")
    Console.print("{volume.repair(volume.recovery.damaged_chunks)}")
  }
}
END

stet run src/main.stet > printed
diff - printed << 'END'
Survey { chunks: 4, crossings: 0, free_records: 61, free_blocks: 400 }
file(0) ["a"] [0]
Shape { records: 16, data_blocks: 100 } chunk 1 is damaged
Recovery { dirty_chunks: [0], damaged_chunks: [0], far_ends_read: 0, blocks_repaired: 0 }
[/a to 0 bytes]
Repair { damaged_chunks: [0], cut: [/a to 0 bytes], found: [] }
END
