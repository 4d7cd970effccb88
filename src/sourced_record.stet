// A record as the samples hold it, and the order in which they give it back.
import ./telemetry { Record }

// A record, and the name of the file that it's from.
pub data Sourced { file: List<u8>, record: Record }

// Files are read in the byte order of their names, each from start to end.
pub spec fn is_read_before(a: Sourced, b: Sourced) -> Bool {
  a.file < b.file or (a.file == b.file and a.record.offset < b.record.offset)
}

pub fn oldest_first(take records: List<Sourced>) -> List<Sourced> {
  claim is_permutation(result, old records)
  claim every i in 1..result.size { result[i - 1].record.time <= result[i].record.time }

  // Records with the same time come in the order that they were read.
  claim every later in 0..result.size {
    every earlier in 0..later {
      if result[earlier].record.time == result[later].record.time {
        not is_read_before(result[later], result[earlier])
      }
    }
  }

  records.sort_by(it => (it.record.time, it.file[..], it.record.offset))
  records
}
