import ./when { When }

fn sourced(file: Str, offset: Size, at: u32) -> Sourced {
  Sourced {
    file: file.bytes,
    record: Record { offset, time: at, vehicle: 17, payload: "rpm=900".bytes },
  }
}

expect record_line(sourced("a.tlog", 28, 1500))
  == "1970-01-01T00:00:01.500Z\t17\ta.tlog:28\trpm=900\n"

test "records are ordered by time, then by file, then by offset" {
  ordered = [sourced("c", 9, 1), sourced("a", 9, 2), sourced("b", 2, 2), sourced("b", 10, 2)]
  expect oldest_first(ordered.reversed()) == ordered
}

expect escaped([0, '\t', '\n', 0x1b, ' ', '~', 0x7f, 0xff, '\\']) == `\x00\x09\x0a\x1b ~\x7f\xff\\`

test "a line always has four fields, and nothing unprintable" (sourced: Sourced) {
  line = record_line(sourced).strip_suffix("\n") else panic("the line isn't ended")
  expect line.split('\t').count() == 4
  expect line.bytes.all(byte => byte is '\t' | ' '..='~')
}

test "a printed time can be pasted in" (sourced: Sourced) {
  (printed, _) = record_line(sourced).cut('\t')
  expect When.read(printed)?.time == sourced.record.time
}

fn message(fault: Fault) -> Text { problem_message("a\n.tlog", Problem { offset: 5, fault }) }

expect message(:not_file) == `a\x0a.tlog:5: not a regular file`
expect message(:shrank).ends_with(": the file got shorter while it was being read")
expect message(:unreadable("I/O error")).ends_with(": can't read the file: I/O error")
expect message(:skipped(1, 14, :backward)).ends_with(": skipped a frame that goes back in time")

expect message(:overrun(9, 1))
  .ends_with(": a frame of length 9 runs past the 1 byte left in the file")
