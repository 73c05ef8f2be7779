fn filled(byte: u8, blocks: Size = 1) -> List<u8> { List.filled(blocks * block_size, byte) }

fn contents(edit disk: SimulatedDisk, number: Size) -> List<u8> {
  var block = filled(0xff)
  with Device = edit disk { Device.read(number, edit block) }
  block
}

test "a block reads as zeros until it's written, and again once the disk is erased" {
  var disk = SimulatedDisk(1 << 40)
  with Device = edit disk { Device.write(1 << 39, filled(7, 2)) }
  expect contents(edit disk, (1 << 39) + 1) == filled(7)
  expect contents(edit disk, (1 << 39) + 2) == filled(0)
  expect disk.blocks_written == 2 and disk.blocks_read == 2

  with Device = edit disk { Device.erase() }
  expect contents(edit disk, 1 << 39) == filled(0)
}

test "a crash leaves each block with any of its versions since the last flush" {
  var seen = Set<(u8, u8)>()
  for seed in 0..200 {
    var disk = SimulatedDisk(2)
    with Device = edit disk {
      Device.write(0, filled(1, 2))
      Device.flush()
      Device.write(0, filled(2, 2))
      Device.write(0, filled(3, 2))
    }

    disk.crash(seed)
    seen.add((contents(edit disk, 0)[0], contents(edit disk, 1)[0]))
  }

  expect seen.size == 9 and seen.all(((a, b)) => a >= 1 and b >= 1)
}

test "once the power is cut, every call fails until the restart" {
  var disk = SimulatedDisk(2)
  disk.cut_power_after(1)
  with Device = edit disk {
    Device.write(0, filled(1))
    expect Device.flush() fails DeviceFailure {}
    expect Device.write(1, filled(1)) fails DeviceFailure {}
  }

  expect contents(edit disk, 0) fails DeviceFailure {}
  disk.crash_keeping(_ => false)
  expect contents(edit disk, 0) == filled(0)
}

test "blocks past the end are refused" with Device = SimulatedDisk(2) {
  var blocks = filled(0, 2)
  expect Device.write(1, blocks) fails DeviceFailure {}
  expect Device.read(1, edit blocks) fails DeviceFailure {}
}
