data Call { input: List<u8>, wanted: u8 }

test "blocks come out in order, however the bytes arrive" (calls: List<Call>) {
  var backlog = Backlog(), model = List<u8>()
  for call in calls {
    model.extend(call.input)
    used = min(Int(call.wanted), model.size)
    backlog.begin(call.input, 4)
    for at in 0..used by 4 {
      size = min(4, used - at)
      expect backlog.block(call.input, at, size) == model[at..at + size]
    }

    backlog.end(call.input, used)
    model.remove_range(0, used)
    expect backlog.waiting() == model
  }
}

test "a channel that stays ahead doesn't pile up used bytes" {
  var backlog = Backlog()
  for call in 0..1000 {
    backlog.begin([1, 2, 3, 4], 16)
    backlog.end([1, 2, 3, 4], if call < 10 { 0 } else { 4 })
    expect backlog.bytes.size <= 40 + 4
  }
}

test "a channel that's far ahead keeps at most twice the bytes that are waiting" {
  var backlog = Backlog()
  input = List.filled(500, u8(1))
  for call in 0..100 {
    backlog.begin(input, 16)
    backlog.end(input, if call < 20 { 0 } else { 500 })
    expect backlog.bytes.size <= 2 * 10_000
  }
}
