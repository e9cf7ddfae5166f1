// The bytes of a stream that are still needed, addressed by their position in the stream.
//
// They're kept in small blocks, so that dropping some never moves the rest, and so that the memory
// in use follows the bytes held: at most two blocks are partly wasted.
must not panic

pub const block_size = 4096
pub const max_position = 1 << 55

// The number of bytes that come before some point in a stream.
pub type Position = Int where 0 <= it <= max_position

pub type Backlog {
  pub readonly start: Position = 0,
  pub readonly end: Position = 0,
  pub readonly history: ProofOnly<List<u8>> = proof_only([]),  // All that was ever appended.
  blocks: Deque<List<u8>> = Deque(),
  base: Position = 0,     // Where the first block begins.
  most_blocks: Size = 0,  // The most that `blocks` has held since it last gave back its spare room.
}
  claim @base <= @start <= @end and @end == @history.size
  claim @start < @base + block_size
  claim @end <= @base + @blocks.size * block_size < @end + block_size
  claim every index, block in @blocks { block == block_from(@history, @base + index * block_size) }

spec fn block_from(history: [u8], at: Int) -> [u8] {
  if 0 <= at <= history.size { history[at..min(at + block_size, history.size)] } else { [] }
}

pub fn Backlog.new() -> Backlog { Backlog {} }

pub fn Backlog.append(edit self, bytes: [u8]) {
  require @end + bytes.size <= max_position
  claim @history == old @history + bytes
  claim @start == old @start

  var done = 0
  while done < bytes.size { done += @append_to_one_block(bytes[done..]) }
}

// Appends as much as fits in the last block, or in a new one if that's full. Returns how much.
fn Backlog.append_to_one_block(edit self, bytes: [u8]) -> Int {
  require 0 < bytes.size <= max_position - @end
  claim 0 < result <= bytes.size
  claim @history == old @history + bytes[..result]
  claim @start == old @start

  filled = (@end - @base) % block_size
  piece = bytes.first_items(block_size - filled)
  if filled == 0 { @blocks.push_back(empty_block()) }
  @most_blocks = max(@most_blocks, @blocks.size)
  @blocks[@blocks.size - 1].extend(piece)
  @end += piece.size
  @history = proof_only(@history + piece)
  piece.size
}

// A list that grew by itself could end up with nearly twice the room that it needs.
fn empty_block() -> List<u8> {
  var block = List<u8>()
  block.reserve_exact(block_size)
  block
}

pub fn Backlog.drop_before(edit self, position: Position) {
  require @start <= position <= @end
  claim @start == position and @history == old @history

  while position >= @base + block_size {
    @blocks.pop_front()
    @base += block_size
    @start = @base
  }

  @start = position

  // Waiting until half have gone keeps the cost of moving the rest in step with the drops.
  if @blocks.size <= @most_blocks / 2 {
    @blocks.shrink_to_fit()
    @most_blocks = @blocks.size
  }
}

pub fn Backlog.slice(self, from: Position, to: Position) -> List<u8> {
  require @start <= from <= to <= @end
  claim result == @history[from..to]

  var bytes = List<u8>()
  bytes.reserve(to - from)
  while bytes.size < to - from {
    at = from + bytes.size
    block = @blocks[(at - @base) / block_size]
    bytes.extend(block[(at - @base) % block_size..].first_items(to - at))
  }

  bytes
}
