// Gets a caller's output ready to be overwritten.

import cpu/simd512

// Up to this size, a call to fill a buffer with zeros would cost more than converting it does.
const max_short_size = 256

// Every byte is about to be overwritten, so a buffer that's already the right size is left alone.
pub fn resize(edit output: List<List<u8>>, buffer_count: Size, size: Size) {
  claim output.size == buffer_count and every buffer in output { buffer.size == size }

  if output.size != buffer_count {
    output.truncate(buffer_count)
    output.grow_to(buffer_count, [])
  }

  if output.any(buffer => buffer.size != size) { resize_each(edit output, size) }
}

simd fn resize_each(edit buffers: [List<u8>], size: Size) {
  claim every buffer in buffers { buffer.size == size }

  simd512.enable()
  if size <= max_short_size {
    for edit buffer in buffers {
      for _ in buffer.size..size by 64 { buffer.extend([u8(0); 64]) }
      buffer.truncate(size)
    }

    return
  }

  for edit buffer in buffers {
    buffer.truncate(size)
    buffer.grow_to(size, 0)
  }
}

// Whether every buffer has kept its size, and its bytes before `start`.
pub spec fn keeps_start(before: [List<u8>], after: [List<u8>], start: Int) -> Bool {
  after.size == before.size and every index, buffer in after {
    buffer.size == before[index].size
      and every i in 0..min(start, buffer.size) { buffer[i] == before[index][i] }
  }
}
