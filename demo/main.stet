// A shop's 16 TiB volume loses power in the middle of a sync.

import chunkfs { Volume }
import chunkfs/device { Device, SimulatedDisk, block_size }

const disk_blocks = (16 << 40) / block_size
const orders = 20_000

fn take_order(edit volume: Volume, number: Int) {
  volume.create("/orders/{number}")
  volume.append("/orders/{number}", "one sled")
  volume.append("/sales.log", "sold order {number}\n")
}

fn main() {
  var disk = SimulatedDisk(disk_blocks)
  with Device = edit disk {
    var volume = Volume.format()
    volume.make_directory("/orders")
    volume.create("/sales.log")
    for number in 0..orders { take_order(edit volume, number) }
    volume.sync()
    Console.print("Synced {orders} orders, in {volume.chunks_of("/orders").size} chunks.")
  }

  disk.cut_power_after(13)
  with Device = edit disk {
    var volume = Volume.mount()
    take_order(edit volume, orders)
    volume.sync() catch :device_failed { Console.print("The power failed while syncing one more.") }
  }

  disk.crash(seed: 2)
  read_before = disk.blocks_read
  var volume = with Device = edit disk { Volume.mount() }
  recovery = volume.recovery
  Console.print("Recovery read {disk.blocks_read - read_before} of {disk_blocks} blocks.")
  Console.print("  dirty chunks: {recovery.dirty_chunks}")
  Console.print("  far ends read: {recovery.far_ends_read}")
  Console.print("  blocks repaired: {recovery.blocks_repaired}")

  with Device = edit disk {
    logged = volume.read("/sales.log").lines().size
    Console.print("The volume has {volume.list("/orders").size} orders, and its log has {logged}.")
  }
}
