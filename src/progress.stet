// What follows for a whole run, when each of its batches has passed the checks in mark.stet.
import ./mark { Mark, frame_end, is_accounted_for }
import ./telemetry { Batch }

pub type Progress { pub readonly mark: Mark, pub readonly batches: ProofOnly<List<Batch>> }
  // Files come in order of name. Within one, each record comes after those of earlier batches, both
  // in its place and in its time.
  claim every later in 0..@batches.size {
    every earlier in 0..later { comes_before(@batches[earlier], @batches[later]) }
  }

  claim every batch in @batches { is_behind(batch, @mark) }

  // Every byte before the mark is in a record or a report, in its own file and in the earlier ones.
  claim is_covered(@mark.file, @mark.offset, @batches)
  claim every batch in @batches {
    batch.file == @mark.file or is_covered(batch.file, batch.file_size, @batches)
  }

spec fn comes_before(earlier: Batch, later: Batch) -> Bool {
  if earlier.file != later.file { return earlier.file < later.file }
  every a in earlier.records {
    every b in later.records { frame_end(a) <= b.offset and a.time <= b.time }
  }
}

spec fn is_behind(batch: Batch, mark: Mark) -> Bool {
  if batch.file != mark.file { return batch.file < mark.file }
  batch.file_size == mark.file_size and every record in batch.records {
    frame_end(record) <= mark.offset and record.time <= mark.time
  }
}

spec fn is_covered(file: [u8], size: Int, batches: [Batch]) -> Bool {
  every byte in 0..size {
    any batch in batches {
      batch.file == file and is_accounted_for(byte, batch.records, batch.problems)
    }
  }
}

pub fn Progress.new(log_count: Size) -> Progress {
  claim result.batches.size == 0

  Progress { mark: Mark.first(log_count), batches: proof_only([]) }
}

pub fn Progress.add(edit self, batch: Batch) {
  proved require @mark.is_in_order(batch) and @mark.leads_to(batch)
  claim @batches == old @batches + [batch]

  @mark = @mark.after(batch)
  @batches = proof_only(@batches + [batch])
}

// This does nothing as it runs. Calling it proves that the caller didn't stop early.
pub fn Progress.finish(self) {
  proved require @mark.is_last()

  // Every byte of every file that was begun is in a record or a report.
  claim every batch in @batches { is_covered(batch.file, batch.file_size, @batches) }
}
