// The blocks of the flag table that count, kept in memory. So marking a chunk takes no longer when
// many others are dirty.

import ./layout { Chunk, ChunkCount }
import ./sealed { Block, bits_per_block, has_bit, payload_size }

pub type FlagTable { pages: Map<Size, Block> = Map() }

// Returns which block of the flag table has a chunk's flag.
pub fn flag_page(chunk: Chunk) -> Size { chunk / bits_per_block }

pub spec fn flag_bit(chunk: Chunk) -> Int { chunk % bits_per_block }

pub spec fn has_a_flag(flags: Block) -> Bool {
  any bit in 0..bits_per_block { has_bit(flags, bit) }
}

// Returns whether a sync could have written a block of the table that counts.
pub fn is_sound(flags: Block, page: Size, chunk_count: ChunkCount) -> Bool {
  claim result
    == (sealed.is_intact(flags) and has_a_flag(flags) and every bit in 0..bits_per_block {
      if has_bit(flags, bit) { page * bits_per_block + bit < chunk_count }
    })

  bits = sealed.set_bits(flags[..payload_size])
  sealed.is_intact(flags)
    and not bits.is_empty()
    and bits.all(bit => page * bits_per_block + bit < chunk_count)
}

// Returns a block of the table with the flag of each chunk that it covers.
pub fn all_flagged(page: Size, chunk_count: ChunkCount) -> Block {
  require page * bits_per_block < chunk_count
  claim sealed.is_intact(result) and has_a_flag(result)
  claim every bit in 0..bits_per_block {
    has_bit(result, bit) == (page * bits_per_block + bit < chunk_count)
  }

  var block = sealed.blank
  for bit in 0..min(bits_per_block, chunk_count - page * bits_per_block) {
    invariant every other in 0..bits_per_block { has_bit(block, other) == (other < bit) }

    sealed.set_bit(edit block, bit)
  }

  sealed.seal(edit block)
  block
}

pub spec fn FlagTable.has(self, chunk: Chunk) -> Bool {
  @pages.get(flag_page(chunk)) is some(flags) and has_bit(flags, flag_bit(chunk))
}

// The table has the flags of these chunks and no others, and no block without one.
pub spec fn FlagTable.matches(self, chunks: Set<Chunk>) -> Bool {
  (every chunk: Chunk { @has(chunk) == chunks.has(chunk) }) and every page: Size {
    if @has_page(page) {
      any chunk in chunks { flag_page(chunk) == page }
    }
  }
}

pub fn FlagTable.of(chunks: Set<Chunk>) -> FlagTable {
  claim result.matches(chunks)

  var table = FlagTable {}
  table.extend(chunks.keys())
  table
}

pub fn FlagTable.has_page(self, page: Size) -> Bool { @pages.has(page) }

pub fn FlagTable.extend(edit self, chunks: [Chunk]) {
  claim every chunk: Chunk { @has(chunk) == ((old self).has(chunk) or chunks.has(chunk)) }
  claim every page: Size {
    @has_page(page) == ((old self).has_page(page) or chunks.any(chunk => flag_page(chunk) == page))
  }

  for done, chunk in chunks {
    invariant every other: Chunk {
      @has(other) == ((old self).has(other) or chunks[..done].has(other))
    }

    invariant every page: Size {
      @has_page(page)
        == ((old self).has_page(page) or chunks[..done].any(other => flag_page(other) == page))
    }

    sealed.set_bit(
      edit @pages.get_or_insert(flag_page(chunk), sealed.blank),
      chunk % bits_per_block,
    )
  }
}

// Returns one block for the disk, as it would be with some more chunks flagged.
pub fn FlagTable.encode(self, page: Size, added: [Chunk]) -> Block {
  claim sealed.is_intact(result)
  claim every chunk: Chunk {
    if flag_page(chunk) == page {
      has_bit(result, flag_bit(chunk)) == (@has(chunk) or added.has(chunk))
    }
  }

  var block = @pages.get(page) else sealed.blank
  for done, chunk in added {
    invariant every other: Chunk {
      if flag_page(other) == page {
        has_bit(block, flag_bit(other)) == (@has(other) or added[..done].has(other))
      }
    }

    if flag_page(chunk) == page { sealed.set_bit(edit block, chunk % bits_per_block) }
  }

  sealed.seal(edit block)
  block
}
