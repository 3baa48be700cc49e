test "any output gets the wanted number of buffers, of the wanted size" (given: List<List<u8>>) {
  var output = copy given
  for (buffer_count, size) in [(2, 0), (3, 65), (3, 256), (1, 257), (2, 1000), (2, 300), (2, 1)] {
    resize(edit output, buffer_count, size)
    expect output.map(buffer => buffer.size) == List.filled(buffer_count, size)
  }
}
