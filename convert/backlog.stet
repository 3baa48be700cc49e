// Holds the bytes of one input buffer that have to wait for the rest of their frame.
//
// A call reads the waiting bytes and then its input as if they were one stream, a block at a time,
// without copying the input. It calls `begin`, then `block` for each block, and then `end`.

const cheap_move_size = 4096

pub type Backlog {
  // The waiting bytes are those from `start` on. Leaving used ones in place keeps a call cheap
  // when this channel is far ahead of the others.
  bytes: List<u8> = [],
  start: Size = 0,
  // The number of bytes that `begin` moved here from this call's input.
  moved: Size = 0,
} where start <= bytes.size

pub fn Backlog.new() -> Backlog {
  claim result.waiting().is_empty()

  Backlog {}
}

pub fn Backlog.waiting(self) -> [u8] { @bytes[@start..] }

// All the bytes that this call can read.
pub spec fn Backlog.stream(self, input: [u8]) -> [u8] {
  opaque

  @waiting() + input[min(@moved, input.size)..]
}

// Whether the waiting bytes end where a block does, or where the stream does.
pub spec fn Backlog.is_aligned(self, input: [u8], block_size: Int) -> Bool {
  block_size > 0
    and @moved <= input.size
    and (@waiting().size % block_size == 0 or @moved == input.size)
}

// Whether these bytes are at the start of a block, and don't go past its end.
pub spec fn is_in_block(at: Int, size: Int, block_size: Int) -> Bool {
  opaque

  0 <= at and 0 < size <= block_size and at % block_size == 0
}

// A block's bytes are all waiting here, or all in the input, so they can be read in one piece.
pub proof fn block_is_on_one_side(
  backlog: Backlog,
  input: [u8],
  stream: [u8],
  at: Size,
  size: Size,
  block_size: Int,
) {
  require backlog.is_aligned(input, block_size), is_in_block(at, size, block_size)
  require stream == backlog.stream(input), at + size <= stream.size

  // A proof's lists can be longer than any that `block` takes. The package's own proofs pass
  // without this, but an importer's don't.
  require input.size <= Size.max_items()

  claim backlog.block(input, at, size) returns _
  claim backlog.block(input, at, size) == stream[at..at + size]
}

pub proof fn frames_are_in_block(first: Int, count: Int, frame_size: Int, block_frames: Int) {
  require frame_size > 0, first >= 0, 0 < count <= block_frames, first % block_frames == 0

  claim is_in_block(first * frame_size, count * frame_size, block_frames * frame_size)
}

// Moves in just enough of the input that no block lies partly here and partly there.
pub fn Backlog.begin(edit self, input: [u8], block_size: Size) {
  require block_size > 0

  claim @stream(input) == (old self).waiting() + input
  claim @is_aligned(input, block_size)

  extra = @waiting().size % block_size
  moved = if extra == 0 { 0 } else { min(block_size - extra, input.size) }
  @bytes.extend(input[..moved])
  @moved = moved
}

pub fn Backlog.block(self, input: [u8], at: Size, size: Size) -> [u8] {
  claim result == @stream(input)[at..at + size]

  // Each channel changes sides at its own place, so a branch here would often be mispredicted.
  side = Int(@start + at >= @bytes.size)
  from = @start + at + side * (@moved - @bytes.size)
  [@bytes[..], input][side][from..from + size]
}

// Drops the bytes that were used, and keeps the others for the next call.
pub fn Backlog.end(edit self, input: [u8], used: Size) {
  claim @waiting() == (old self).stream(input)[used..]

  rest = input[@moved..]
  waiting = @waiting().size
  if used >= waiting {
    @clear()
    @bytes.extend(rest[used - waiting..])
    return
  }

  // Moving a few bytes to the front costs less than the larger list that they'd otherwise need.
  @start += used
  left = waiting - used
  if left < @start or left < min(8 * @start, cheap_move_size) {
    @bytes.remove_range(0, @start)
    @start = 0
  }

  @bytes.extend(rest)
}

pub fn Backlog.clear(edit self) {
  claim @waiting().is_empty()

  @start = 0
  @bytes.clear()
}
