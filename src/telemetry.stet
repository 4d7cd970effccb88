// Reads telemetry logs through the C reader. reader/tlog.h describes their format.
import glue
import grants
import ./priority { Time }

// `offset` is where the record's frame starts in its file.
pub data Record { offset: Size, time: Time, vehicle: u32, payload: List<u8> }

// What's wrong with a frame that can be stepped over.
pub type Damage = too_short | bad_time

// After any of these but `skipped`, the rest of the file isn't read.
pub type Fault =
  | skipped(frames: Size, first: Damage)
  | cut_length
  | overrun(length: u16, bytes_left: Size)
  | not_file
  | shrank
  | unreadable(reason: Text)

pub data Problem { offset: Size, fault: Fault }

// All of a batch is from one file, whose name is bytes because it needn't be UTF-8.
pub data Batch { file: List<u8>, records: List<Record>, problems: List<Problem> }

pub const max_batch_size = 4096  // This is TLOG_MAX_BATCH.
pub type BatchSize = Int where 1 <= it <= max_batch_size

// The C reader's open folder and file, and its place in them.
foreign type Reader

port Telemetry {
  Reader.open(folder: grants.Readable) -> Reader fails glue.LibraryError

  // Returns none when every file has been read.
  Reader.next_batch(edit self, max_records: BatchSize) -> Batch?
}

// Fails if the folder can't be listed, or has no logs.
pub fn each_batch(folder: grants.Readable, max_records: BatchSize, handle: fn(Batch)) {
  var reader = Reader.open(folder)
  while reader.next_batch(max_records) is some(batch) { handle(batch) }
}
