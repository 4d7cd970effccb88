import ./telemetry { Record }
import ./when { When }

test "a row has the time, the vehicle, the place and the payload" {
  record = Record { offset: 28, time: 1500, vehicle: 17, payload: "rpm=900".bytes }
  expect record_line(Sourced { file: "a.tlog".bytes, record })
    == "1970-01-01T00:00:01.500Z\t17\ta.tlog:28\trpm=900\n"
}

expect escaped([0, '\t', '\n', 0x1b, ' ', '~', 0x7f, 0xff, '\\']) == `\x00\x09\x0a\x1b ~\x7f\xff\\`

test "a line always has four fields, and nothing unprintable" (sourced: Sourced) {
  line = record_line(sourced).strip_suffix("\n") else panic("the line isn't ended")
  expect line.split('\t').count() == 4
  expect line.bytes.all(byte => byte is '\t' | ' '..='~')
}

test "a printed time can be pasted in" (sourced: Sourced) {
  (printed, _) = record_line(sourced).cut('\t')
  expect When.read(printed)?.time == sourced.record.time
}

fn message(fault: Fault) -> Text { problem_message("a\n.tlog", Problem { offset: 5, fault }) }

expect message(:not_file) == `a\x0a.tlog:5: not a regular file`
expect message(:shrank).ends_with(": the file got shorter while it was being read")
expect message(:unreadable("I/O error")).ends_with(": can't read the file: I/O error")

expect message(:skipped(1, 14, :backward(Header { time: 1500, vehicle: 9 })))
  .ends_with(": skipped a frame that goes back in time (1970-01-01T00:00:01.500Z, vehicle 9)")

expect message(:overrun(9, 1))
  .ends_with(": a frame of length 9 runs past the 1 byte left in the file")

fn ending(at: u64, vehicle: u32) -> Text { header_text(Header { time: at, vehicle }) }

test ending {
  0, 0                               => "(1970-01-01T00:00:00.000Z, vehicle 0)"
  253_402_300_799_999, 9             => "(9999-12-31T23:59:59.999Z, vehicle 9)"
  253_402_300_800_000, 9             => "(253402300800000 ms, vehicle 9)"
  0x8000_0000_0000_0000, 9           => "(9223372036854775808 ms, vehicle 9)"
  0xffff_ffff_ffff_ffff, 0xffff_ffff => "(18446744073709551615 ms, vehicle 4294967295)"
}

test "a report writes a time and a vehicle as a row does" (sourced: Sourced) {
  row = record_line(sourced)
  fields = row.split('\t').list()
  expect ending(u64(sourced.record.time), sourced.record.vehicle)
    == "({fields[0]}, vehicle {fields[1]})"
}
