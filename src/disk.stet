// The device, with a history of the calls on it that only proofs can see. From that they can tell
// what a crash could leave. `current` and `durable` are all that they assume of a device.

import ../device { Device, block_size }
import ./problem { Problem }
import ./sealed { Block, has_bit }

// A transfer has its first block and its bytes.
spec type Event = read(Int, List<u8>) | wrote(Int, List<u8>) | tried(Int, List<u8>) | flushed

pub unique type Disk { history: ProofOnly<List<Event>> = proof_only([]) }

pub fn Disk.new() -> Disk { Disk {} }

// What a bit of a block is while the power stays on, or none if that isn't known.
pub spec fn Disk.current(self, block: Int, bit: Int) -> Bool? { current_bit(@history, block, bit) }

// What a bit would be after any crash, or none if it could be either.
pub spec fn Disk.durable(self, block: Int, bit: Int) -> Bool? {
  claim result is none or result == @current(block, bit)

  durable_bit(@history, block, bit)
}

// Whether there has been a flush, and no write since.
pub spec fn Disk.is_flushed(self) -> Bool { ends_flushed(@history) }

spec fn current_bit(history: [Event], block: Int, bit: Int) -> Bool? {
  last = history.last() else return none
  earlier = history[..history.size - 1]
  was = current_bit(earlier, block, bit)
  match last {
    :read(first, bytes) => if ends_flushed(earlier) {
      bit_in(first, bytes, block, bit) else was
    } else {
      was
    }
    :wrote(first, bytes) => bit_in(first, bytes, block, bit) else was
    :tried(first, bytes) => either(was, bit_in(first, bytes, block, bit))
    :flushed => was
  }
}

spec fn durable_bit(history: [Event], block: Int, bit: Int) -> Bool? {
  claim result is none or result == current_bit(history, block, bit)

  last = history.last() else return none
  earlier = history[..history.size - 1]
  was = durable_bit(earlier, block, bit)
  match last {
    :read(first, bytes) => if ends_flushed(earlier) {
      bit_in(first, bytes, block, bit) else was
    } else {
      was
    }
    :wrote(first, bytes) | :tried(first, bytes) => either(was, bit_in(first, bytes, block, bit))
    :flushed => current_bit(earlier, block, bit)
  }
}

spec fn ends_flushed(history: [Event]) -> Bool {
  last = history.last() else return false
  last is :flushed or (last is :read(_, _) and ends_flushed(history[..history.size - 1]))
}

// What a transfer has for a bit of a block, or none if it doesn't cover that block.
pub spec fn bit_in(first: Int, bytes: [u8], block: Int, bit: Int) -> Bool? {
  if not 0 <= block - first < bytes.size / block_size { return none }
  has_bit(bytes, (block - first) * block_size * 8 + bit)
}

// What's known of a bit after a write that may or may not have taken effect.
pub spec fn either(was: Bool?, written: Bool?) -> Bool? {
  if written is none or written == was { was } else { none }
}

// Reads a block, and adds what it held to the history.
pub fn Disk.read_block(edit self, number: Size) -> Block {
  claim Device.read.calls.size == 1
  claim before Device.read(at, into) { at == number and into.size == block_size }
  claim every Device.read(at, into) returned _ { at == number and succeeds and into == result }
  claim if succeeds {
    any Device.read(at, into) returned _ { at == number and into == result }
  }

  claim succeeds or fails :device_failed
  claim @is_flushed() == (old self).is_flushed()
  claim every block: Int {
    every bit: Int {
      if succeeds and @is_flushed() and block == number {
        @durable(block, bit) == has_bit(result, bit)
      } else {
        @durable(block, bit) == (old self).durable(block, bit)
      }
    }
  }

  var block = sealed.blank
  read(number, edit block)
  @history = proof_only(@history + [Event.read(number, block)])
  block
}

pub fn read(first: Size, edit into: [u8]) {
  Device.read(first, edit into) catch _ { fail Problem.device_failed }
}

pub fn Disk.write(edit self, first: Size, bytes: [u8]) {
  // The history has just the call that was made, and says truly how that ended.
  claim Device.write.calls.size == 1
  claim before Device.write(at, written) { at == first and written == bytes }
  claim succeeds == (Device.write returned _)
  claim succeeds or fails :device_failed
  claim every block: Int {
    every bit: Int {
      written = bit_in(first, bytes, block, bit)
      was = (old self).current(block, bit)
      @durable(block, bit) == either((old self).durable(block, bit), written)
        and @current(block, bit) == if succeeds { written else was } else { either(was, written) }
    }
  }

  Device.write(first, bytes) catch _ {
    @history = proof_only(@history + [Event.tried(first, bytes)])
    fail Problem.device_failed
  }

  @history = proof_only(@history + [Event.wrote(first, bytes)])
}

pub fn Disk.flush(edit self) {
  claim succeeds == (Device.flush returned _)
  claim succeeds or fails :device_failed
  claim if succeeds { @is_flushed() }
  claim every block: Int {
    every bit: Int {
      was = (old self).current(block, bit)
      @current(block, bit) == was
        and @durable(block, bit) == if succeeds { was } else { (old self).durable(block, bit) }
    }
  }

  Device.flush() catch _ { fail Problem.device_failed }
  @history = proof_only(@history + [Event.flushed])
}
