// The checks on the C reader's answers. Each batch is checked against a mark, which says how far
// the batches before it have got.
import ./telemetry { Batch, Problem, Record }
import ./timestamp { Time }

// A frame has its length, then a header with the time and the vehicle, and then its payload.
const length_size = 2
const header_size = 12

pub data Mark {
  logs_left: Int,  // How many files come after this one.
  file: List<u8>,
  file_size: Size,
  offset: Size,
  time: Time,  // That of the file's last record so far, or 0.
}

// Before the first batch, it's as if a file with no name had been read to its end.
pub fn Mark.first(log_count: Size) -> Mark {
  Mark { logs_left: log_count, file: [], file_size: 0, offset: 0, time: 0 }
}

pub fn Mark.after(self, batch: Batch) -> Mark {
  is_same_file = batch.file == @file
  Mark {
    logs_left: if is_same_file { @logs_left } else { @logs_left - 1 },
    file: batch.file,
    file_size: batch.file_size,
    offset: batch.end,
    time: batch.records.last()?.time else if is_same_file { @time } else { 0 },
  }
}

pub fn Mark.is_last(self) -> Bool { @logs_left == 0 and @offset == @file_size }

spec fn never_goes_back(records: [Record]) -> Bool {
  every later in 0..records.size {
    every earlier in 0..later { records[earlier].time <= records[later].time }
  }
}

// Files have to come in order of name, so that the reader can't go back to one that it has left.
pub fn Mark.is_in_order(self, batch: Batch) -> Bool {
  claim result
    == (@file <= batch.file
      and never_goes_back(batch.records)
      and (batch.file != @file or every record in batch.records { @time <= record.time }))

  if batch.file < @file { return false }

  var latest: Time = if batch.file == @file { @time } else { 0 }
  for record in batch.records {
    if record.time < latest { return false }
    latest = record.time
  }

  true
}

// A batch has to go on from the mark, or else start another file once the mark's is done with.
pub fn Mark.leads_to(self, batch: Batch) -> Bool {
  spec start = if batch.file == @file { @offset } else { 0 }

  // No record runs past its file, or reaches back into an earlier batch.
  claim if result {
    every record in batch.records { start <= record.offset and frame_end(record) <= batch.end }
      and start <= batch.end <= batch.file_size
  }

  // None comes twice.
  claim if result { are_apart(batch.records) }

  // What's reported isn't also read, and what's left out is reported.
  claim if result {
    every record in batch.records {
      every problem in batch.problems { not is_about(problem, record.offset) }
    }
  }

  claim if result {
    every byte in start..batch.end { is_accounted_for(byte, batch.records, batch.problems) }
  }

  claim if result and batch.file != @file { @offset == @file_size }

  if batch.end > batch.file_size { return false }

  if batch.file == @file {
    batch.file_size == @file_size and is_gapless(batch, @offset)
  } else {
    @logs_left > 0 and @offset == @file_size and is_gapless(batch, 0)
  }
}

// Whether each record and problem starts where another ends, from `start` to the batch's end.
fn is_gapless(batch: Batch, start: Size) -> Bool {
  var at: Int = start, records_done = 0, problems_done = 0
  loop {
    decreases batch.records.size - records_done + batch.problems.size - problems_done
    invariant start <= at
      and 0 <= records_done <= batch.records.size
      and 0 <= problems_done <= batch.problems.size
    invariant every record in batch.records[..records_done] {
      start <= record.offset and frame_end(record) <= at
    }

    invariant every problem in batch.problems[..problems_done] {
      problem_end(problem, batch.file_size) <= at
    }

    invariant every record in batch.records[..records_done] {
      every problem in batch.problems[..problems_done] {
        record.offset < problem.offset or problem_end(problem, batch.file_size) <= record.offset
      }
    }

    invariant every byte in start..at { is_accounted_for(byte, batch.records, batch.problems) }

    // A problem goes first, since one that covers no bytes may start where a record does.
    if batch.problems.get(problems_done) is some(problem) and problem.offset == at {
      if not is_plausible(problem, batch.file_size) { return false }
      at = problem_end(problem, batch.file_size)
      problems_done += 1
    } else if batch.records.get(records_done) is some(record) and record.offset == at {
      at = record_end(record)
      records_done += 1
    } else {
      break
    }
  }

  at == batch.end and records_done == batch.records.size and problems_done == batch.problems.size
}

// The claims work this out for themselves, from the format, and don't rely on record_end.
pub spec fn frame_end(record: Record) -> Int { record.offset + 2 + 8 + 4 + record.payload.size }

spec fn are_apart(records: [Record]) -> Bool {
  every later in 0..records.size {
    every earlier in 0..later { frame_end(records[earlier]) <= records[later].offset }
  }
}

pub spec fn is_accounted_for(byte: Int, records: [Record], problems: [Problem]) -> Bool {
  (any record in records { record.offset <= byte < frame_end(record) })
    or any problem in problems { is_about(problem, byte) }
}

// A report is about the frames that were skipped, or else about the rest of the file. But one that
// says that a file was replaced is about none of its bytes, so they still have to be read.
spec fn is_about(problem: Problem, byte: Int) -> Bool {
  match problem.fault {
    :replaced => false
    :skipped(_, bytes, _) => problem.offset <= byte < problem.offset + bytes
    else => problem.offset <= byte
  }
}

fn record_end(record: Record) -> Int {
  record.offset + length_size + header_size + record.payload.size
}

fn problem_end(problem: Problem, file_size: Size) -> Int {
  match problem.fault {
    :replaced => problem.offset
    :skipped(_, bytes, _) => problem.offset + bytes
    :cut_length | :overrun(_, _) | :not_file | :shrank | :unreadable(_) => file_size
  }
}

// A report has to agree with the file's size, or it could excuse leaving out frames that fit.
fn is_plausible(problem: Problem, file_size: Size) -> Bool {
  left = file_size - problem.offset
  match problem.fault {
    :replaced => problem.offset == 0
    :skipped(frames, bytes, _) => frames >= 1 and frames * length_size <= bytes <= left
    :cut_length => left == 1
    :overrun(length, bytes_left) => bytes_left == left - length_size and length > bytes_left
    :not_file => left == 0 and file_size == 0
    :shrank => left > 0
    :unreadable(_) => left >= 0
  }
}
