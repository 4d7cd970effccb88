fn sourced(file: Str, offset: Size, at: u32) -> Sourced {
  Sourced { file: file.bytes, record: Record { offset, time: at, vehicle: 17, payload: [] } }
}

test "records are ordered by time, then by file, then by offset" {
  ordered = [sourced("c", 9, 1), sourced("a", 9, 2), sourced("b", 2, 2), sourced("b", 10, 2)]
  expect oldest_first(ordered.reversed()) == ordered
}
