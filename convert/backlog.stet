// Holds the bytes of one input buffer that have to wait for the rest of their frame.
//
// A call reads the waiting bytes and then its input as if they were one stream, a block at a time,
// without copying the input. It calls `begin`, then `block` for each block, and then `end`.

const cheap_move_size = 4096

pub type Backlog {
  // The waiting bytes are those from `start` on. Leaving used ones in place keeps a call cheap
  // when this channel is far ahead of the others.
  bytes: List<u8> = [],
  start: Size = 0,
  // The number of bytes that `begin` moved here from this call's input.
  moved: Size = 0,
} where start <= bytes.size

pub fn Backlog.new() -> Backlog {
  claim result.waiting().is_empty()

  Backlog {}
}

pub fn Backlog.waiting(self) -> [u8] { @bytes[@start..] }

// All the bytes that this call can read.
pub spec fn Backlog.stream(self, input: [u8]) -> [u8] {
  @waiting() + input[min(@moved, input.size)..]
}

// Moves in just enough of the input that no block lies partly here and partly there.
pub fn Backlog.begin(edit self, input: [u8], block_size: Size) {
  require block_size > 0

  claim @stream(input) == (old self).waiting() + input
  claim @waiting().size % block_size == 0 or @stream(input) == @waiting()

  extra = @waiting().size % block_size
  moved = if extra == 0 { 0 } else { min(block_size - extra, input.size) }
  @bytes.extend(input[..moved])
  @moved = moved
}

pub fn Backlog.block(self, input: [u8], at: Size, size: Size) -> [u8] {
  claim result == @stream(input)[at..at + size]

  // Each channel changes sides at its own place, so a branch here would often be mispredicted.
  side = Int(@start + at >= @bytes.size)
  from = @start + at + side * (@moved - @bytes.size)
  [@bytes[..], input][side][from..from + size]
}

// Drops the bytes that were used, and keeps the others for the next call.
pub fn Backlog.end(edit self, input: [u8], used: Size) {
  claim @waiting() == (old self).stream(input)[used..]

  rest = input[@moved..]
  waiting = @waiting().size
  if used >= waiting {
    @clear()
    @bytes.extend(rest[used - waiting..])
    return
  }

  // Moving a few bytes to the front costs less than the larger list that they'd otherwise need.
  @start += used
  left = waiting - used
  if left < @start or left < min(8 * @start, cheap_move_size) {
    @bytes.remove_range(0, @start)
    @start = 0
  }

  @bytes.extend(rest)
}

pub fn Backlog.clear(edit self) {
  claim @waiting().is_empty()

  @start = 0
  @bytes.clear()
}
