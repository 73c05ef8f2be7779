// Filling a volume has to take work in proportion to its files.

import chunkfs { ChunkCount, Shape, Volume }
import random { Rng }
import chunkfs/device { Device, SimulatedDisk }
import ./kit/format { medium }
import ./kit/model { Call, apply }
import ./kit/samples { full_volume }

// Returns how many files fit, and how many blocks their creates read.
fn fill_with_orders(chunks: ChunkCount) -> (Int, Int) {
  var disk = medium.new_disk(chunks), files = 0
  var volume = with Device = edit disk { Volume.format(medium.shape()) }
  with Device = edit disk { volume.make_directory("/orders") }
  start = disk.blocks_read
  loop {
    read = disk.blocks_read - start
    with Device = edit disk {
      volume.create("/orders/{files}") catch :no_space { return (files, read) }
    }

    files += 1
  }
}

test "twice the chunks hold twice the files, for about twice the reads" {
  set_time_limit(300s)
  (few, few_reads) = fill_with_orders(10_000)
  (many, many_reads) = fill_with_orders(20_000)
  expect few == 74_999 and many == 149_999
  expect 2 * many_reads <= 5 * few_reads
}

test "a full volume takes a new file as soon as one is removed" with Device = medium.new_disk(20) {
  var volume = full_volume()
  expect volume.create("/orders/new") fails :no_space

  volume.remove("/orders/20")
  volume.create("/orders/new")
  expect volume.chunks_of("/orders/new") == [3]
  expect volume.create("/orders/more") fails :no_space
  _ = volume.check_all()
}

// What's done with each new file.
type Habit = nothing | append | link | rename

fn calls_for_file(number: Int, directories: Size, habit: Habit, edit rng: Rng) -> List<Call> {
  (path, other) = ("/{rng.below(directories)}/{number}", "/{rng.below(directories)}/{number}+")
  match habit {
    :nothing => [:create(path)]
    :append => [:create(path), :append(path, rng.bytes(rng.below(1200)))]
    :link => [:create(path), :link(path, other)]
    :rename => [:create(path), :rename(path, other)]
  }
}

test "however a volume is filled, the calls that succeed read a few blocks for each record" {
  set_time_limit(300s)
  shape = Shape { records: each(4, 7), data_blocks: 3 }
  (directories, habit) = (each(1, 2, 300), each(Habit.all))

  // That's more free maps than the volume keeps in memory.
  chunks = 2000
  var rng = random.new(1), disk = SimulatedDisk(shape.disk_blocks(chunks)), read = 0
  var volume = with Device = edit disk { Volume.format(shape) }
  with Device = edit disk {
    for number in 0..directories { volume.make_directory("/{number}") }
  }

  // One directory may still have room when another has none.
  var number = 0, refusals = 0
  while refusals < 100 {
    number += 1
    for call in calls_for_file(number, directories, habit, edit rng) {
      before = disk.blocks_read
      with Device = edit disk {
        apply(edit volume, call) catch :no_space {
          refusals += Int(call is :create(_))
          break
        }
      }

      read += disk.blocks_read - before
    }
  }

  expect read <= 8 * chunks * shape.records
}
