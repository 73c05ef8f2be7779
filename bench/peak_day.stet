// Times a shop's peak day on a 16 TiB disk, and checks all that it reads back.

import chunkfs { Volume }
import random { Rng }
import chunkfs/device { Device, SimulatedDisk, block_size }

const disk_blocks = (16 << 40) / block_size
const customers = 1000
const logs = 8
const picture_size = 1 << 20

// What's written is cut from `noise`, so that making it up takes none of the time.
type Shop { rng: Rng, noise: List<u8>, names_listed: Int = 0 }

fn confirm(holds: Bool, what: Str) {
  if not holds { panic("expected that {what}") }
}

fn Shop.order_bytes(self, order: Int) -> [u8] {
  @noise[order * 7919 % picture_size..][..200 + order * 104_729 % 3801]
}

fn open_shop() -> Volume {
  var volume = Volume.format()
  for name in ["incoming", "orders", "customers", "logs", "pictures"] {
    volume.make_directory("/{name}")
  }

  for customer in 0..customers { volume.make_directory("/customers/{customer}") }
  for log in 0..logs { volume.create("/logs/{log}") }
  volume.sync()
  volume
}

fn Shop.take_order(edit self, edit volume: Volume, order: Int) {
  temporary = "/incoming/{order}.tmp"
  path = "/orders/{order}"
  volume.create(temporary)
  volume.append(temporary, @order_bytes(order))
  volume.rename(temporary, path)
  volume.link(path, "/customers/{@rng.below(customers)}/{order}")
  volume.append("/logs/{@rng.below(logs)}", @noise[order..][..100])

  earlier = @rng.below(order + 1)
  confirm(volume.read("/orders/{earlier}") == @order_bytes(earlier), "an order reads back")
}

fn Shop.add_picture(self, edit volume: Volume, number: Int) {
  path = "/pictures/{number}"
  picture = @noise[number..][..picture_size]
  volume.create(path)
  volume.append(path, picture)
  confirm(volume.read(path) == picture, "a picture reads back")
}

fn main() {
  var rng = random.new(1)
  noise = rng.bytes(2 * picture_size)
  var shop = Shop { rng, noise }
  start = Clock.monotonic()
  var disk = SimulatedDisk(disk_blocks)
  var volume = with Device = edit disk { open_shop() }
  for count in 1..=100_000 {
    with Device = edit disk {
      shop.take_order(edit volume, count - 1)
      if count % 10 == 0 { volume.sync() }
      if count % 100 == 0 {
        shop.names_listed += volume.list("/customers/{shop.rng.below(customers)}").size
      }

      if count % 500 == 0 { shop.add_picture(edit volume, count) }
    }

    // The newest picture hasn't been synced.
    if count % 20_000 == 0 {
      disk.crash(seed: count)
      volume = with Device = edit disk { Volume.mount() }
      Console.print("after {count} orders, recovered chunks {volume.recovery.dirty_chunks}")
    }
  }

  Console.print("{shop.names_listed} names listed")
  Log.line("{disk.blocks_read} blocks read, {disk.blocks_written} written")
  Log.line("the day took {Clock.monotonic() - start}")
}
