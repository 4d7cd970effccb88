// Answers the port in telemetry.stet by calling the reader in reader/.
// files: reader
// cc: -Ireader reader/tlog.c reader/damage.c reader/folder.c reader/frames.c
#include <errno.h>
#include <stdlib.h>
#include <string.h>
#include "stet.h"
#include "tlog.h"

static void telemetry_free_Reader(Reader *self) { tlog_close((tlog_reader *)self); }

static Text telemetry_escaped_path(Text folder) { return folder; }

static StetOutcome telemetry_Reader_open(Bytes path, StetOutcome ok(Reader *result)) {
  char *folder = stet_allocate(path.size + 1);  // It's zeroed, so the copy ends as a C string does.
  memcpy(folder, path.data, path.size);
  tlog_reader *reader = tlog_open(folder);
  if (!reader) return stet_fail("%s", strerror(errno));
  return ok((Reader *)reader);
}

static int64_t telemetry_Reader_log_count(Reader *self) {
  return tlog_log_count((tlog_reader *)self);
}

static UnreadList telemetry_Reader_unread(Reader *self) {
  size_t count;
  const tlog_unread *entries = tlog_unread_entries((tlog_reader *)self, &count);
  UnreadList unread = {0};
  for (size_t i = 0; i < count; i++) {
    stet_push(&unread, (Unread){
      .name = {(const uint8_t *)entries[i].name, strlen(entries[i].name)},
      .is_subfolder = entries[i].is_subfolder,
    });
  }
  return unread;
}

static Fault skipped(const tlog_problem *problem, Damage first) {
  return (Fault){
    .kind = Fault_skipped,
    .skipped = {.frames = problem->frames_skipped, .bytes = problem->bytes_skipped, .first = first},
  };
}

static Fault fault_of(const tlog_problem *problem) {
  Header header = {.time = problem->time, .vehicle = problem->vehicle};
  switch (problem->fault) {
    case TLOG_REPLACED: return (Fault){.kind = Fault_replaced};
    case TLOG_NOT_FILE: return (Fault){.kind = Fault_not_file};
    case TLOG_UNREADABLE:
      return (Fault){.kind = Fault_unreadable, .unreadable = stet_string(strerror(problem->error))};
    case TLOG_SHRANK: return (Fault){.kind = Fault_shrank};
    case TLOG_CUT_LENGTH: return (Fault){.kind = Fault_cut_length};
    case TLOG_OVERRUN:
      return (Fault){
        .kind = Fault_overrun,
        .overrun = {.length = problem->length, .bytes_left = problem->bytes_left},
      };
    case TLOG_TOO_SHORT: return skipped(problem, (Damage){.kind = Damage_too_short});
    case TLOG_BAD_TIME:
      return skipped(problem, (Damage){.kind = Damage_bad_time, .bad_time = header});
    case TLOG_BACKWARD:
      return skipped(problem, (Damage){.kind = Damage_backward, .backward = header});
    case TLOG_JUMPS_AHEAD:
      return skipped(problem, (Damage){.kind = Damage_jumps_ahead, .jumps_ahead = header});
  }
  abort();
}

// The result points into the reader's buffer. That's safe because the call has the reader to itself
// until the result has been copied.
static BatchOrNone telemetry_Reader_next_batch(Reader *self, int64_t max_records, Mark previous) {
  (void)previous;  // This is only for the operation's claims.
  tlog_batch read;
  if (!tlog_read((tlog_reader *)self, max_records, &read)) return (BatchOrNone){.is_some = false};

  Batch batch = {
    .file = {(const uint8_t *)read.file, strlen(read.file)},
    .file_size = read.file_size,
    .end = read.end,
  };
  for (size_t i = 0; i < read.record_count; i++) {
    const tlog_record *record = &read.records[i];
    stet_push(&batch.records, (Record){
      .offset = record->offset,
      .time = record->time,
      .vehicle = record->vehicle,
      .payload = {record->payload, record->payload_size},
    });
  }
  for (size_t i = 0; i < read.problem_count; i++) {
    const tlog_problem *problem = &read.problems[i];
    stet_push(&batch.problems, (Problem){.offset = problem->offset, .fault = fault_of(problem)});
  }
  return (BatchOrNone){.is_some = true, .value = batch};
}
