import random
import ./device { SimulatedDisk, block_size }
import ./src/record_cache { RecordCache }
import ./tests/kit/model { Call, Model, apply, picture_of }

const chunk_count = 6

fn failure_of(work: fn() fails Problem) -> Problem? {
  work() catch failure { return failure }
  none
}

fn grown_path(call: Call) -> Text? {
  match call {
    :write(path, _, _) | :append(path, _) | :resize(path, _) => path
    else => none
  }
}

// Makes a call, and expects every chunk that it made a file leave to have been full.
fn apply_watching_growth(edit volume: Volume, call: Call) {
  path = grown_path(call) else return apply(edit volume, call)
  before = volume.chunks_of(path)
  apply(edit volume, call)
  after = volume.chunks_of(path)
  for index in before.size - 1..after.size - 1 {
    expect volume.tree.store.room(after[index]).blocks == 0
    expect not volume.tree.store.maps.has_held_blocks
  }
}

// The model knows when the blocks run out. It doesn't know when the records do.
fn compare_with_model(seed: Int, shape: Shape, may_run_out_of_records: Bool) {
  var rng = random.new(seed), plain = Model()
  with Device = SimulatedDisk(shape.disk_blocks(chunk_count)) {
    var volume = Volume.format(shape)
    empty = volume.check_all()
    for _ in 0..200 {
      call = plain.random_call(edit rng, shape.data_blocks * block_size * 3 / 2)
      var changed = copy plain
      var expected = failure_of(() => changed.apply(call))
      if changed.blocks_used() > empty.free_blocks { expected = :no_space }

      actual = failure_of(() => apply_watching_growth(edit volume, call))
      expect actual == expected or (may_run_out_of_records and actual == :no_space)
      if actual is none { plain = changed }
      if call is not :sync { continue }

      expect picture_of(edit volume) == plain.picture()
      expect volume.check_all().free_blocks == empty.free_blocks - plain.blocks_used()
      if rng.chance(0.5) { volume = Volume.mount() }

      // This cache forgets whenever it loads a record that isn't near the last one.
      if rng.chance(0.3) {
        volume.tree.store.cache = RecordCache(shape.records, most_pages: 1)
      }

      // And this has to search each chunk again, with the records that the cache has.
      if rng.chance(0.3) { volume.tree.directories = Directories() }
    }

    expect picture_of(edit volume) == plain.picture()
    for path in reverse plain.nodes.keys().sorted()[1..] { volume.remove(path) }
    expect volume.check_all() == empty
  }
}

test "a volume agrees with a plain model, and is full exactly when its blocks run out" (seed: Int) {
  compare_with_model(seed, Shape { records: 96, data_blocks: 6 }, false)
}

test "a volume that keeps running out of records agrees with a plain model" (seed: Int) {
  compare_with_model(seed, Shape { records: each(3, 6), data_blocks: 4 }, true)
}
