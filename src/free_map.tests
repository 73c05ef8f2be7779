// The map takes two blocks, and neither the slots nor the data end at a word's edge.
const shape = Shape { records: 70, data_blocks: 4100 }

type Step = allocate(u16, u8) | extend(u8) | release(u8) | commit
type Steps = List<Step> where it.size <= 30

fn blocks_of(runs: [Run]) -> List<Int> {
  runs.flat_map(run => List.filled_by(run.count, index => run.first + index))
}

test "no block is given out while a file has it, or had it at the last commit" (steps: Steps) {
  var map = FreeMap(shape), runs = List<Run>(), committed = Set<Int>()
  for step in steps {
    taken = Set.of(blocks_of(runs)).union(committed)
    expect map.room.blocks == shape.data_blocks - taken.size
    expect map.held_blocks == taken.size - runs.sum(run => run.count)

    var given = List<Run>()
    match step {
      :allocate(wanted, headroom) => if map.room.blocks > 0 {
        given.push(map.take_run(1 + Int(wanted) % 1500, headroom))
        expect given[0].count > 0
      }
      :extend(wanted) => if runs.last() is some(run) {
        given.push(Run { first: run.end(), count: map.take_at(run.end(), wanted) })
      }
      :release(which) => if runs.size > 0 { map.release_run(runs.remove(Int(which) % runs.size)) }
      :commit => {
        map.note_commit()
        committed = Set.of(blocks_of(runs))
      }
    }

    expect blocks_of(given).all(block => 70 <= block < 4170 and not taken.has(block))
    runs.append(given)
  }
}

test "a map reads back as it was written" {
  var map = FreeMap(shape)
  for _ in 0..70 { _ = map.take_slot() }
  for slot in 1..69 { map.release_slot(u16(slot)) }
  expect map.changed_blocks() == [0]
  _ = map.take_run(4000, 0)
  expect map.changed_blocks() == [0, 1]

  read_back = FreeMap.decode(shape, concat([map.encode_block(0), map.encode_block(1)]))
  expect read_back?.used_slots() == [0, 69]
  expect read_back?.room == Room { records: 68, blocks: 100 }
}

test "a run is left with room to grow" {
  var map = FreeMap(shape)
  first = map.take_run(1, 10)
  _ = map.take_run(1, 0)
  expect map.take_at(first.end(), 99) == 10
}
