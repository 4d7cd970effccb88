// test/lying_reader_is_stopped.py shows that the program stops when one of these checks fails.
import ./telemetry { Fault }

// With no payload, each frame is 14 bytes.
fn batch_of(file: Str, times: [Time], start: u8 = 0) -> Batch {
  var records = List<Record>()
  for at, time in times {
    records.push(Record { offset: start + at * 14, time, vehicle: 0, payload: [] })
  }

  Batch { file: file.bytes, file_size: 42, end: start + times.size * 14, records, problems: [] }
}

test "times are checked within a batch and across batches" {
  mark = Mark.first(2).after(batch_of("b", [5]))
  expect mark.is_in_order(batch_of("b", [5, 5, 6]))
  expect mark.is_in_order(batch_of("b", []))
  expect mark.is_in_order(batch_of("c", [0]))
  expect not Mark.first(2).is_in_order(batch_of("b", [1, 3, 2]))
  expect not mark.is_in_order(batch_of("b", [4]))
  expect not mark.is_in_order(batch_of("a", [9]))
}

test "a batch starts where the last one ended, and a file only after the last one is done" {
  start = each(0, 13, 14, 15, 28)
  partway = Mark.first(2).after(batch_of("a", [1]))
  expect partway.leads_to(batch_of("a", [1], u8(start))) == (start == 14)
  expect not partway.leads_to(batch_of("b", [1], u8(start)))

  done = partway.after(batch_of("a", [1, 1], 14))
  expect done.leads_to(batch_of("b", [1], u8(start))) == (start == 0)
}

test "the reader is finished only at the end of the last log" {
  whole = batch_of("a", [1, 1, 1])
  expect Mark.first(1).after(whole).is_last()
  expect not Mark.first(2).after(whole).is_last()
  expect not Mark.first(1).after(batch_of("a", [1, 1])).is_last()
  expect not Mark.first(1).after(whole).leads_to(batch_of("b", [1]))
}

test "a replaced file is reported at its start, and is still read from there" {
  offset = each(0, 14, 28)
  start = each(0, 14)
  var batch = batch_of("a", [1, 1], u8(start))
  batch.problems.push(Problem { offset, fault: :replaced })
  expect Mark.first(1).leads_to(batch) == (offset == 0 and start == 0)
}

// Whether this fault can account for the whole of a file of this size.
fn accounts_for(size: Size, fault: Fault) -> Bool {
  problems: List<Problem> = [Problem { offset: 0, fault }]
  Mark.first(1)
    .leads_to(Batch { file: "a".bytes, file_size: size, end: size, records: [], problems })
}

test accounts_for {
  0, :replaced                  => true
  6, :replaced                  => false
  6, :skipped(3, 6, :too_short) => true
  6, :skipped(4, 6, :too_short) => false
  6, :skipped(0, 6, :too_short) => false
  6, :skipped(1, 5, :too_short) => false
  6, :skipped(1, 7, :too_short) => false
  1, :cut_length                => true
  2, :cut_length                => false
  6, :overrun(5, 4)             => true
  6, :overrun(4, 4)             => false
  6, :overrun(4, 3)             => false
  0, :not_file                  => true
  6, :not_file                  => false
  6, :shrank                    => true
  0, :shrank                    => false
  0, :unreadable("denied")      => true
  6, :unreadable("I/O error")   => true
}
