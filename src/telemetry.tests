// These tests call the real C reader, in its sandbox. testdata/make.py shows what's in each log.

data Found {
  unread: List<Unread> = [],
  records: List<(Text, Record)> = [],
  problems: List<(Text, Problem)> = [],
}

fn read_all(folder: grants.Readable, max_records: BatchSize) -> Found {
  var found = Found {}
  each_batch(
    folder,
    max_records,
    entry => found.unread.push(entry),
    batch => {
      expect batch.records.size <= max_records
      file = batch.file.utf8_lossy()
      for record in batch.records { found.records.push((file, record)) }
      for problem in batch.problems { found.problems.push((file, problem)) }
    },
  )

  found
}

test "every record is returned once, whatever the size of a batch" {
  found = read_all(grants.readable("testdata/clean"), each(1, 2, 3, max_batch_size))
  expect found.problems == [] and found.unread == []
  expect found.records == [
    ("a.tlog", Record { offset: 0, time: 1000, vehicle: 1, payload: "start".bytes }),
    ("a.tlog", Record { offset: 19, time: 3000, vehicle: 1, payload: [] }),
    ("a.tlog", Record { offset: 33, time: 3000, vehicle: 1, payload: "stop".bytes }),
    (
      "c.tlog",
      Record { offset: 0, time: 2000, vehicle: 0xffff_ffff, payload: [0, 255, 27, 92, 10] },
    ),
    ("c.tlog", Record { offset: 19, time: timestamp.max_time, vehicle: 2, payload: "last".bytes }),
  ]
}

test "an entry that only looks like a log is noted once, and isn't read" {
  found = read_all(grants.readable("testdata/with_backup"), each(1, max_batch_size))
  expect found.unread == [Unread { name: "a.tlog.bak".bytes, is_subfolder: false }]
  expect found.records.map(((file, _)) => file) == ["a.tlog"] and found.problems == []
}

test "damage is reported, and the records around it are returned" {
  found = read_all(grants.readable("testdata/damaged"), each(1, 2, max_batch_size))
  expect found.records.map(((_, record)) => record.time) == [1000, 3000, 4000, 5000]
  too_late = Header { time: timestamp.max_time + 1, vehicle: 3 }
  expect found.problems == [
    ("a.tlog", Problem { offset: 14, fault: :overrun(length: 19, bytes_left: 18) }),
    ("b.tlog", Problem { offset: 14, fault: :cut_length }),
    (
      "c.tlog",
      Problem { offset: 0, fault: :skipped(frames: 1, bytes: 14, first: :bad_time(too_late)) },
    ),
    ("c.tlog", Problem { offset: 28, fault: :skipped(frames: 3, bytes: 17, first: :too_short) }),
  ]
}

test "a folder with no logs is refused" {
  expect read_all(grants.readable("testdata/no_logs"), 1) fails glue.LibraryError {
    message: "The folder has no .tlog files",
  }
}

test "a time that's out of order is skipped, unless it's in another file" {
  found = read_all(grants.readable("testdata/backward"), each(1, 2, max_batch_size))
  expect found.records.map(((_, record)) => record.time) == [10, 20, 50, 60, 60, 5]
  ahead = Damage.jumps_ahead(Header { time: 50, vehicle: 1 })
  behind = Damage.backward(Header { time: 59, vehicle: 1 })
  expect found.problems == [
    ("a.tlog", Problem { offset: 0, fault: :skipped(frames: 1, bytes: 14, first: ahead) }),
    ("a.tlog", Problem { offset: 70, fault: :skipped(frames: 3, bytes: 42, first: behind) }),
  ]
}

test "each batch is checked against where the one before it ended" {
  each_batch(grants.readable("testdata/backward"), 2, _ => {}, _ => {})
  marks = Telemetry.next_batch.calls.map(call => call.args.previous)
  expect marks.map(mark => (mark.logs_left, mark.offset, mark.time))
    == [(2, 0, 0), (1, 42, 20), (1, 70, 60), (1, 126, 60), (0, 14, 5)]
}
