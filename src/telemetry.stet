// Reads telemetry logs through the C reader. reader/tlog.h describes their format.
import glue
import grants
import system
import ./mark { Mark }
import ./progress { Progress }
import ./timestamp { Time }

// `offset` is where the record's frame starts in its file.
pub data Record { offset: Size, time: Time, vehicle: u32, payload: List<u8> }

// A damaged frame's own values, as they're stored. So its time may be too late to be a Time.
pub data Header { time: u64, vehicle: u32 }

// What's wrong with a frame that can be stepped over.
pub type Damage = too_short | bad_time(Header) | backward(Header) | jumps_ahead(Header)

// After any of these but `replaced` and `skipped`, the rest of the file isn't read.
pub type Fault =
  | replaced  // It isn't the file that was listed, or is shorter than it was then.
  | skipped(frames: Size, bytes: Size, first: Damage)
  | cut_length
  | overrun(length: u16, bytes_left: Size)
  | not_file
  | shrank
  | unreadable(reason: Text)

pub data Problem { offset: Size, fault: Fault }

// All of a batch is from one file, whose name is bytes because it needn't be UTF-8.
pub data Batch {
  file: List<u8>,
  file_size: Size,  // As it was when the file was opened.
  end: Size,        // How far into the file the records and problems reach.
  records: List<Record>,
  problems: List<Problem>,
}

// An entry of the folder that may hold records, but doesn't have a log's name. It's a subfolder, or
// else has ".tlog." in its name.
pub data Unread { name: List<u8>, is_subfolder: Bool }

pub const max_batch_size = 4096  // This is TLOG_MAX_BATCH.
pub type BatchSize = Int where 1 <= it <= max_batch_size

// The C reader's open folder and file, and its place in them.
foreign type Reader

port Telemetry {
  // Lets the reader into the folder, and returns its path. That's text, in which any byte that
  // isn't UTF-8 is escaped, so it can't be opened as it stands.
  escaped_path(folder: grants.Readable) readonly -> Text

  Reader.open(path: [u8]) -> Reader fails glue.LibraryError
  Reader.log_count(self) readonly -> Size
  Reader.unread(self) readonly -> List<Unread>  // These are in byte order of name.

  // Returns none when every file has been read. The reader keeps its own place, and ignores
  // `previous`, which is here so that the claims can look across batches.
  Reader.next_batch(edit self, max_records: BatchSize, previous: Mark) -> Batch?
    guarded claim if result is some(batch) { previous.is_in_order(batch) }
    guarded claim if result is some(batch) { previous.leads_to(batch) } else { previous.is_last() }
}

// Fails if the folder can't be listed, or has no logs. `note` gets each unread entry first, even if
// there are no logs.
pub fn each_batch(
  folder: grants.Readable,
  max_records: BatchSize,
  note: fn(Unread),
  handle: fn(Batch),
) {
  // `progress` gets every batch, and reaches the end, so its claims are about the whole run.
  claim if succeeds { Progress.finish called }
  claim after Telemetry.next_batch returned some(batch) { Progress.add(_, batch) called }

  var reader = Reader.open(system.raw_name_bytes(Telemetry.escaped_path(folder)))
  for entry in reader.unread() { note(entry) }

  log_count = reader.log_count()
  if log_count == 0 {
    fail glue.LibraryError { message: "The folder has no .tlog files" }
  }

  var progress = Progress.new(log_count)
  while reader.next_batch(max_records, progress.mark) is some(batch) {
    progress.add(batch)
    handle(batch)
  }

  progress.finish()
}
