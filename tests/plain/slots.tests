// How a record is stored in its slot:
//
//   commit number (8 bytes) | new version (248) | old version (248) | checksum
//
// The new version only counts once the root block has reached that commit. So the slots that a sync
// writes, in however many chunks, all change together.

import chunkfs/device { block_size }
import /src/layout { Chunk, Layout }
import /src/problem { Problem }
import ./record { Address, Body, Name, Record, Run, Span, blocks_for, max_name_size, max_runs }
import ./sealed { Block, payload_size }

const version_size = 248
const new_at = 8
const old_at = new_at + version_size

// A version has a tag, three addresses of six bytes, and a body.
const head_at = 1
const previous_at = 7
const next_at = 13
const body_at = 19

const free_tag = 0
const name_tag = 1
const directory_tag = 2
const file_tag = 3

// A name's body has its directory (2 bytes), its size (1) and its text.
const text_at = 3

// A span's body has its start (8 bytes), its end (8), a count (1) and that many runs (8 each).
const runs_at = 17

// Returns a slot that holds `before` until the given commit, and `after` from then on.
pub fn encode(commit: Size, before: Record?, after: Record?, is_shredded: Bool = false) -> Block {
  var block = sealed.blank
  block.store_le64(0, u64(commit))
  if after is some(version) { encode_record(version, edit block[new_at..old_at]) }
  if before is some(version) { encode_record(version, edit block[old_at..payload_size]) }
  if is_shredded { block[payload_size - 1] = 1 }
  sealed.seal(edit block)
  block
}

// Returns the span that the latest commit shredded in a slot, if any.
pub fn shredded_span(block: [u8], commits: Size, within: Layout) -> Span? {
  if not sealed.is_intact(block) or block.load_le64(0) != commits { return none }
  :file(span) = (try decode_record(block[old_at..payload_size], within)).body else return none
  if block[payload_size - 1] == 0 { none } else { span }
}

pub fn is_committed(block: [u8], commits: Size) -> Bool { block.load_le64(0) <= commits }

// Returns a slot with only its old version, even if that's no valid record.
pub fn roll_back(block: [u8], commits: Size) -> Block {
  var restored = encode(commits, none, none)
  for at in 0..version_size { restored[new_at + at] = block[old_at + at] }
  sealed.seal(edit restored)
  restored
}

// Returns the committed record in one of a chunk's slots, or none if the slot is free.
pub fn decode(block: [u8], commits: Size, within: Layout, chunk: Chunk) -> Record? {
  require block.size == block_size

  if not sealed.is_intact(block) { fail Problem.damaged_chunk(chunk) }
  at = if is_committed(block, commits) { new_at } else { old_at }
  if block[at] == free_tag { return none }
  decode_record(block[at..at + version_size], within) else fail Problem.damaged_chunk(chunk)
}

fn encode_record(version: Record, edit out: [u8]) {
  encode_address(version.head, edit out[head_at..])
  encode_address(version.previous, edit out[previous_at..])
  encode_address(version.next, edit out[next_at..])
  match version.body {
    :name(name) => {
      out[0] = name_tag
      encode_name(name, edit out[body_at..])
    }
    :directory => out[0] = directory_tag
    :file(span) => {
      out[0] = file_tag
      encode_span(span, edit out[body_at..])
    }
  }
}

fn decode_record(bytes: [u8], within: Layout) -> Record? {
  body: Body = match bytes[0] {
    slots.name_tag => :name(try decode_name(bytes[body_at..], within))
    slots.directory_tag => :directory
    slots.file_tag => :file(try decode_span(bytes[body_at..], within))
    else => return none
  }

  var decoded = Record { head: try decode_address(bytes[head_at..], within), body }
  if bytes.load_le32(previous_at) != 0 {
    decoded.previous = try decode_address(bytes[previous_at..], within)
  }

  if bytes.load_le32(next_at) != 0 { decoded.next = try decode_address(bytes[next_at..], within) }
  decoded
}

// Chunks are numbered from 1 here, so that zeros mean no address.
fn encode_address(address: Address?, edit out: [u8]) {
  Address { chunk, slot } = address else return
  out.store_le32(0, u32(chunk + 1))
  out.store_le16(4, slot)
}

fn decode_address(bytes: [u8], within: Layout) -> Address? {
  chunk = Int(bytes.load_le32(0)) - 1
  slot = bytes.load_le16(4)
  if not 0 <= chunk < within.chunk_count or slot >= within.shape.records { return none }
  Address { chunk, slot }
}

fn encode_name(name: Name, edit out: [u8]) {
  out.store_le16(0, name.directory)
  out[2] = u8(name.text.size)
  out[text_at..text_at + name.text.size].copy_from(name.text)
}

fn decode_name(bytes: [u8], within: Layout) -> Name? {
  directory = bytes.load_le16(0)
  size = Int(bytes[2])
  if directory >= within.shape.records or not 1 <= size <= max_name_size { return none }
  Name { directory, text: try bytes[text_at..text_at + size].utf8() }
}

fn encode_span(span: Span, edit out: [u8]) {
  out.store_le64(0, u64(span.start))
  out.store_le64(8, u64(span.end))
  out[16] = u8(span.runs.size)
  for index, run in span.runs {
    out.store_le32(runs_at + index * 8, u32(run.first))
    out.store_le32(runs_at + index * 8 + 4, u32(run.count))
  }
}

fn decode_span(bytes: [u8], within: Layout) -> Span? {
  start = try Size.of(bytes.load_le64(0))
  end = try Size.of(bytes.load_le64(8))
  if start % block_size != 0 or end < start or bytes[16] > max_runs { return none }

  runs = List.filled_by(bytes[16], index => {
    at = runs_at + index * 8
    Run { first: bytes.load_le32(at), count: bytes.load_le32(at + 4) }
  })

  shape = within.shape
  if not runs.all(run => shape.records <= run.first < run.end() <= shape.mapped_blocks()) {
    return none
  }

  if runs.sum(run => run.count) != blocks_for(end - start) { return none }
  Span { start, end, runs }
}
