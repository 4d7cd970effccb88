// Reads telemetry logs through the C reader. reader/tlog.h describes their format.
import glue
import grants
import ./priority { Time }

// `offset` is where the record's frame starts in its file.
pub data Record { offset: Size, time: Time, vehicle: u32, payload: List<u8> }

// What's wrong with a frame that can be stepped over.
pub type Damage = too_short | bad_time | backward

// After any of these but `skipped`, the rest of the file isn't read.
pub type Fault =
  | skipped(frames: Size, first: Damage)
  | cut_length
  | overrun(length: u16, bytes_left: Size)
  | not_file
  | shrank
  | unreadable(reason: Text)

pub data Problem { offset: Size, fault: Fault }

// All of a batch is from one file, whose name is bytes because it needn't be UTF-8.
pub data Batch { file: List<u8>, records: List<Record>, problems: List<Problem> }

pub const max_batch_size = 4096  // This is TLOG_MAX_BATCH.
pub type BatchSize = Int where 1 <= it <= max_batch_size

// The file and time of the last record that the reader returned.
pub data Mark { file: List<u8>, time: Time }

// Files have to come in order of name, so that the reader can't go back to one that it has left.
fn Batch.is_in_order(self, previous: Mark?) -> Bool {
  var latest: Time = 0
  if previous is some(mark) {
    if @file < mark.file { return false }
    if @file == mark.file { latest = mark.time }
  }

  for record in @records {
    if record.time < latest { return false }
    latest = record.time
  }

  true
}

// The C reader's open folder and file, and its place in them.
foreign type Reader

port Telemetry {
  Reader.open(folder: grants.Readable) -> Reader fails glue.LibraryError

  // Returns none when every file has been read. The reader keeps its own place, and ignores
  // `previous`, which is here so that the claim can look across batches.
  Reader.next_batch(edit self, max_records: BatchSize, previous: Mark?) -> Batch?
    guarded claim if result is some(batch) { batch.is_in_order(previous) }
}

// Fails if the folder can't be listed, or has no logs.
pub fn each_batch(folder: grants.Readable, max_records: BatchSize, handle: fn(Batch)) {
  var reader = Reader.open(folder), previous: Mark? = none
  while reader.next_batch(max_records, previous) is some(batch) {
    if batch.records.last() is some(last) { previous = Mark { file: batch.file, time: last.time } }
    handle(batch)
  }
}
