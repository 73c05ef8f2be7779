// Compares the package with its plain version. They have to give the same answers, and make the
// same writes and flushes in the same order, so each can open whatever the other leaves.

import chunkfs { Problem, Shape, Volume }
import crc
import random { Rng }
import chunkfs/device { Device, SimulatedDisk }
import ./kit/format { first_flags_block, small, small_chunks }
import ./kit/harm { forge_at_random }
import ./kit/model { Call, Model, apply }
import ./plain/disk as plain_disk
import ./plain/volume as plain_volume

// A write has its first block, its size and a checksum.
type Step = write(Size, Size, u32) | flush

type LoggedDisk { disk: SimulatedDisk, steps: List<Step> = [] }

LoggedDisk is Device {
  fn block_count(self) -> Size {
    with Device = copy @disk { Device.block_count() }
  }

  fn read(edit self, first: Size, edit into: [u8]) {
    with Device = edit @disk { Device.read(first, edit into) }
  }

  fn write(edit self, first: Size, bytes: [u8]) {
    @steps.push(:write(first, bytes.size, crc.crc32(0, bytes)))
    with Device = edit @disk { Device.write(first, bytes) }
  }

  fn flush(edit self) {
    @steps.push(:flush)
    with Device = edit @disk { Device.flush() }
  }

  fn erase(edit self) {
    with Device = edit @disk { Device.erase() }
  }
}

type PlainLoggedDisk { disk: plain_disk.SimulatedDisk, steps: List<Step> = [] }

PlainLoggedDisk is Device {
  fn block_count(self) -> Size {
    with Device = copy @disk { Device.block_count() }
  }

  fn read(edit self, first: Size, edit into: [u8]) {
    with Device = edit @disk { Device.read(first, edit into) }
  }

  fn write(edit self, first: Size, bytes: [u8]) {
    @steps.push(:write(first, bytes.size, crc.crc32(0, bytes)))
    with Device = edit @disk { Device.write(first, bytes) }
  }

  fn flush(edit self) {
    @steps.push(:flush)
    with Device = edit @disk { Device.flush() }
  }

  fn erase(edit self) {
    with Device = edit @disk { Device.erase() }
  }
}

fn apply_plain(edit volume: plain_volume.Volume, call: Call) {
  match call {
    :create(path) => volume.create(path)
    :make_directory(path) => volume.make_directory(path)
    :write(path, offset, bytes) => volume.write(path, offset, bytes)
    :append(path, bytes) => volume.append(path, bytes)
    :resize(path, size) => volume.resize(path, size)
    :link(existing, path) => volume.link(existing, path)
    :rename(from, to) => volume.rename(from, to)
    :remove(path) => volume.remove(path)
    :shred(path) => volume.shred(path)
    :sync => volume.sync()
  }
}

type Outcome<T> = answered(T) | refused(Problem)

fn outcome<T: Owned>(work: fn() -> T fails Problem) -> Outcome<T> {
  :answered(work() catch failure { return :refused(failure) })
}

// Both versions, each on its own version of the disk.
type Pair {
  fast: Volume,
  fast_disk: LoggedDisk,
  plain: plain_volume.Volume,
  plain_disk: PlainLoggedDisk,
}

fn Pair.new(shape: Shape, blocks: Size) -> Pair {
  var fast_disk = LoggedDisk { disk: SimulatedDisk(blocks) }
  var slow_disk = PlainLoggedDisk { disk: plain_disk.SimulatedDisk(blocks) }
  fast = with Device = edit fast_disk { Volume.format(shape) }
  plain = with Device = edit slow_disk { plain_volume.Volume.format(shape) }
  Pair { fast, fast_disk, plain, plain_disk: slow_disk }
}

fn Pair.compare_steps(edit self) { expect @fast_disk.steps.take() == @plain_disk.steps.take() }

// Returns whether the call was accepted.
fn Pair.call(edit self, call: Call) -> Bool {
  fast = with Device = edit @fast_disk { outcome(() => apply(edit @fast, call)) }
  plain = with Device = edit @plain_disk { outcome(() => apply_plain(edit @plain, call)) }
  expect fast == plain
  @compare_steps()
  fast is :answered(_)
}

fn Pair.look_at(edit self, path: Str, offset: Size = 0, limit: Size = Size.largest()) {
  fast = with Device = edit @fast_disk {
    (
      outcome(() => "{@fast.info(path)}"),
      outcome(() => @fast.read(path, offset, limit)),
      outcome(() => @fast.list(path)),
      outcome(() => @fast.chunks_of(path)),
    )
  }

  plain = with Device = edit @plain_disk {
    (
      outcome(() => "{@plain.info(path)}"),
      outcome(() => @plain.read(path, offset, limit)),
      outcome(() => @plain.list(path)),
      outcome(() => @plain.chunks_of(path)),
    )
  }

  expect fast == plain
}

fn Pair.check_all(edit self) {
  fast = with Device = edit @fast_disk { "{@fast.check_all()}" }
  plain = with Device = edit @plain_disk { "{@plain.check_all()}" }
  expect fast == plain
  @compare_steps()
}

fn Pair.crash_and_mount(edit self, seed: Int) {
  @fast_disk.disk.crash(seed)
  @plain_disk.disk.crash(seed)
  @fast = with Device = edit @fast_disk { Volume.mount() }
  @plain = with Device = edit @plain_disk { plain_volume.Volume.mount() }
  expect "{@fast.recovery}" == "{@plain.recovery}"
  @compare_steps()
}

// Gives each digit of a path a name of its own. They're short, long, too long and invalid.
fn respell(path: Str, spellings: [Text]) -> Text {
  path.bytes
    .map(byte => if byte.to_digit(10) is some(digit) { spellings[digit] } else { "/" })
    .join("")
}

fn respell_call(call: Call, spellings: [Text]) -> Call {
  match call {
    :create(path) => :create(respell(path, spellings))
    :make_directory(path) => :make_directory(respell(path, spellings))
    :write(path, offset, bytes) => :write(respell(path, spellings), offset, bytes)
    :append(path, bytes) => :append(respell(path, spellings), bytes)
    :resize(path, size) => :resize(respell(path, spellings), size)
    :link(existing, path) => :link(respell(existing, spellings), respell(path, spellings))
    :rename(from, to) => :rename(respell(from, spellings), respell(to, spellings))
    :remove(path) => :remove(respell(path, spellings))
    :shred(path) => :shred(respell(path, spellings))
    :sync => :sync
  }
}

fn random_spelling(edit rng: Rng, digit: Int) -> Text {
  match rng.below(30) {
    0 => rng.choice(["", ".", "..", "a\0", "x".repeat(227)]) else ""
    1..=3 => "/{digit}é/"
    4..=6 => "{digit}".pad_start(200 + rng.below(27), '.')
    7..=18 => "{digit}".pad_start(rng.below(40), '.')
    else => "{digit}"
  }
}

test "random calls and crashes have the same answers and writes" (seed: Int) {
  set_time_limit(120s)
  var rng = random.new(seed), guide = Model(), synced = Model()
  shape = Shape { records: 3 + rng.below(1 << rng.below(9)), data_blocks: 1 + rng.below(40) }
  var pair = Pair(shape, shape.disk_blocks(1 + rng.below(12)))
  spellings = List.filled_by(10, digit => random_spelling(edit rng, digit))
  for _ in 0..200 {
    // The model only serves to choose paths that are likely to exist.
    call = guide.random_call(edit rng, 6000)
    if pair.call(respell_call(call, spellings)) {
      guide.apply(call) catch _ {}
    }

    if call is :sync { synced = guide }

    path = rng.choice(guide.nodes.keys()) else ""
    pair.look_at(respell("{path}/", spellings), rng.below(2) * rng.below(3000), rng.below(9000))
    if rng.chance(0.02) {
      pair.fast_disk.disk.cut_power_after(seed.floor_mod(20))
      pair.plain_disk.disk.cut_power_after(seed.floor_mod(20))
      if pair.call(:sync) { synced = guide }
      pair.crash_and_mount(rng.below(1000))
      guide = synced
    }
  }

  pair.check_all()
}

// Returns a call that's likelier to take space than to free it.
fn crowding_call(edit rng: Rng, directories: [Text], files: [Text], number: Int) -> Call {
  fresh = "{rng.choice(directories) else ""}/{number}"
  file = rng.choice(files) else fresh
  match rng.below(20) {
    0 => :make_directory(fresh)
    1..=7 => :create(fresh)
    8 | 9 => :link(file, fresh)
    10..=12 => :rename(file, if rng.chance(0.8) { fresh } else { rng.choice(files) else fresh })
    13 | 14 => :append(file, rng.bytes(rng.below(2500)))
    15 => :resize(file, rng.below(600))
    16 | 17 => :remove(file)
    18 => :remove(rng.choice(directories[1..]) else file)
    else => :sync
  }
}

// The plain version looks at every chunk, where the package skips those that it knows won't do.
test "a volume that stays nearly full has the same answers and writes" (seed: Int) {
  set_time_limit(120s)
  var rng = random.new(seed), directories: List<Text> = [""], files = List<Text>()
  shape = Shape { records: 3 + rng.below(6), data_blocks: 1 + rng.below(4) }
  var pair = Pair(shape, shape.disk_blocks(1 + rng.below(40)))
  for number in 0..500 {
    call = crowding_call(edit rng, directories, files, number)
    if not pair.call(call) { continue }

    if call is :rename(gone, _) | :remove(gone) {
      files.retain(path => path != gone)
      directories.retain(path => path != gone)
    }

    if call is :make_directory(path) { directories.push(path) }
    if call is :create(path) | :link(_, path) | :rename(_, path) { files.push_unique(path) }
  }

  pair.check_all()
}

test "a forged volume reads the same" (seed: Int) {
  set_time_limit(120s)
  shape = small.shape()
  var rng = random.new(seed), guide = Model()
  var pair = Pair(shape, shape.disk_blocks(small_chunks))
  for _ in 0..60 {
    call = guide.random_call(edit rng, 3000)
    if pair.call(call) { guide.apply(call) }
  }

  expect pair.call(:sync)
  for _ in 0..5 {
    var same_rng = copy rng
    with Device = edit pair.fast_disk { forge_at_random(edit rng) }
    with Device = edit pair.plain_disk { forge_at_random(edit same_rng) }
    pair.crash_and_mount(0)
    for path, _ in guide.nodes { pair.look_at("/{path}") }
  }
}

// Rots, wipes or forges a record or a free map.
fn damage_at_random(edit rng: Rng) {
  if rng.chance(0.4) { return forge_at_random(edit rng) }

  place = if rng.chance(0.2) { small.map_place() } else { rng.below(small.records) }

  block = if rng.chance(0.5) { rng.bytes(512) } else { List.filled(512, u8(0)) }
  Device.write(small.block(rng.below(5), place), block)
}

test "a damaged volume is recovered with the same report and writes" (seed: Int) {
  set_time_limit(120s)
  shape = small.shape()
  var rng = random.new(seed), guide = Model()
  var pair = Pair(shape, shape.disk_blocks(small_chunks))
  before_sync = rng.below(60)
  for step in 0..before_sync + 10 {
    call = if step == before_sync { Call.sync } else { guide.random_call(edit rng, 3000) }
    if pair.call(call) { guide.apply(call) }
  }

  steps = rng.below(20)
  pair.fast_disk.disk.cut_power_after(steps)
  pair.plain_disk.disk.cut_power_after(steps)
  _ = pair.call(:sync)
  pair.fast_disk.disk.crash(seed)
  pair.plain_disk.disk.crash(seed)
  for _ in 0..1 + rng.below(6) {
    var same_rng = copy rng
    with Device = edit pair.fast_disk { damage_at_random(edit rng) }
    with Device = edit pair.plain_disk { damage_at_random(edit same_rng) }
  }

  if rng.chance(0.3) {
    flags = if rng.chance(0.5) { rng.bytes(512) } else { List.filled(512, u8(0)) }
    with Device = edit pair.fast_disk { Device.write(first_flags_block, flags) }
    with Device = edit pair.plain_disk { Device.write(first_flags_block, flags) }
  }

  pair.crash_and_mount(0)
  for path, _ in guide.nodes { pair.look_at("/{path}") }
}

test "a shop's day has the same answers and writes" {
  set_time_limit(120s)
  (shape, orders) = each((Shape {}, 2000), (Shape { records: 200, data_blocks: 4200 }, 1000))
  var rng = random.new(1), pair = Pair(shape, (16 << 40) / 512)
  for name in ["new", "orders", "customers"] { expect pair.call(:make_directory("/{name}")) }
  for customer in 0..40 { expect pair.call(:make_directory("/customers/{customer}")) }
  for log in 0..8 { expect pair.call(:create("/log {log}")) }

  for order in 1..=orders {
    expect pair.call(:create("/new/{order}"))
    expect pair.call(:append("/new/{order}", rng.bytes(rng.between(200, 4000))))
    expect pair.call(:rename("/new/{order}", "/orders/{order}"))
    expect pair.call(:link("/orders/{order}", "/customers/{rng.below(40)}/{order}"))
    expect pair.call(:append("/log {rng.below(8)}", rng.bytes(100)))
    pair.look_at("/orders/{rng.between(1, order)}")
    if order % 10 == 0 { expect pair.call(:sync) }
    if order % 100 == 0 { pair.look_at("/customers/{rng.below(40)}") }
    if order % 250 == 0 {
      expect pair.call(:create("/picture {order}"))
      expect pair.call(:append("/picture {order}", rng.bytes(1 << 20)))
      pair.look_at("/picture {order}")
    }

    if order % 750 == 0 { pair.crash_and_mount(order) }
  }

  for log in 0..8 { pair.look_at("/log {log}") }
  pair.look_at("/orders")
  for order in 1..=orders by 3 { expect pair.call(:remove("/orders/{order}")) }
  expect pair.call(:sync)
  pair.look_at("/orders")

  expect pair.call(:shred("/picture 250")) and pair.call(:shred("/log 0")) and pair.call(:sync)
}

test "a file of many scattered runs has the same answers and writes" (seed: Int) {
  set_time_limit(120s)
  shape = Shape { records: 300, data_blocks: 120 }
  var rng = random.new(seed), pair = Pair(shape, shape.disk_blocks(3))
  for number in 0..100 {
    expect pair.call(:create("/{number}")) and pair.call(:append("/{number}", "x"))
  }

  for number in 0..100 by 2 { expect pair.call(:remove("/{number}")) }
  expect pair.call(:create("/a")) and pair.call(:sync)
  for _ in 0..40 {
    _ = pair.call(match rng.below(6) {
      0 => :resize("/a", rng.below(1 << rng.below(17)))
      1 => :write("/a", rng.below(30_000), rng.bytes(rng.below(9000)))
      2 => :sync
      else => :append("/a", rng.bytes(rng.below(9000)))
    })

    pair.look_at("/a", rng.below(2) * rng.below(30_000))
    if rng.chance(0.1) { pair.crash_and_mount(rng.below(1000)) }
  }

  expect pair.call(:shred("/a"))
  pair.check_all()
}
