/* Goes through each log's frames, and gathers them into batches of records and problems. */
#include "tlog.h"

#include <assert.h>
#include <errno.h>
#include <stdlib.h>
#include <string.h>

#include "folder.h"
#include "frames.h"

#define MAX_TIME UINT64_C(253402300799999)
#define BUFFER_SIZE (1024 * 1024)

/* The memory of the current batch. */
typedef struct {
    tlog_record records[TLOG_MAX_BATCH];
    size_t record_count;

    /*
     * A batch may start with TLOG_REPLACED, and end with the problem that ends its file. In between,
     * a run of skipped frames may come before each record that it has room for.
     */
    tlog_problem problems[1 + TLOG_MAX_BATCH + 1];
    size_t problem_count;

    unsigned char payloads[BUFFER_SIZE];
    size_t payloads_used;
} batch_store;

struct tlog_reader {
    log_folder *folder;
    size_t next_log;

    /* The place in the current log. */
    const char *name;
    int64_t size;
    frame_queue *frames;
    const frame *current; /* The next frame to be judged, or NULL between logs. */
    uint64_t last_time;   /* That of the log's last record, or 0. */
    int may_be_out_of_step; /* Whether a frame has been too short since the file's last record. */
    int is_skipping;

    batch_store store;
};

static void clear_store(batch_store *store)
{
    store->record_count = 0;
    store->problem_count = 0;
    store->payloads_used = 0;
}

static int has_room(const batch_store *store, size_t max_records)
{
    return store->record_count < max_records && BUFFER_SIZE - store->payloads_used >= MAX_LENGTH;
}

static void add_record(batch_store *store, const frame *sound)
{
    tlog_record *record = &store->records[store->record_count++];

    record->offset = sound->offset;
    record->time = (int64_t)sound->time;
    record->vehicle = sound->vehicle;
    record->payload = memcpy(store->payloads + store->payloads_used, sound->payload, sound->payload_size);
    record->payload_size = sound->payload_size;
    store->payloads_used += sound->payload_size;
}

static void add_problem(batch_store *store, const tlog_problem *problem)
{
    assert(store->problem_count < sizeof store->problems / sizeof *problem);
    store->problems[store->problem_count++] = *problem;
}

static void open_next_log(tlog_reader *reader)
{
    opened_log log = folder_open_log(reader->folder, reader->next_log++);

    if (log.has_problem)
        add_problem(&reader->store, &log.problem);
    reader->name = log.name;
    reader->size = log.size;
    reader->current = frames_start(reader->frames, log.file, log.size);
    reader->last_time = 0;
    reader->may_be_out_of_step = 0;
}

/* Counts the current frame in the run of skipped frames that's under way. */
static void extend_run(tlog_reader *reader)
{
    tlog_problem *run;

    assert(reader->is_skipping);
    run = &reader->store.problems[reader->store.problem_count - 1];
    run->frames_skipped++;
    run->bytes_skipped += reader->current->size;
}

static void skip_frame(tlog_reader *reader, tlog_fault fault)
{
    if (!reader->is_skipping) {
        tlog_problem first = {0};

        first.fault = fault;
        first.offset = reader->current->offset;
        first.time = reader->current->time;
        first.vehicle = reader->current->vehicle;
        add_problem(&reader->store, &first);
    }
    reader->is_skipping = 1;
    extend_run(reader);
}

static int jumps_ahead(const frame *judged, uint64_t last_time)
{
    const frame *later = judged;
    int i;

    for (i = 0; i < LOOK_AHEAD; i++) {
        later = later->next;
        if (later == NULL || later->is_too_short || later->time >= judged->time || later->time < last_time)
            return 0;
    }
    return 1;
}

static int is_confirmed(const frame *judged)
{
    const frame *next = judged->next;

    if (next == NULL)
        return judged->ends_file;
    return !next->is_too_short && next->time >= judged->time && next->time <= MAX_TIME;
}

/* Adds the current frame to the batch, as a record or as damage. */
static void judge_frame(tlog_reader *reader)
{
    const frame *current = reader->current;

    if (current->is_too_short) {
        skip_frame(reader, TLOG_TOO_SHORT);
        reader->may_be_out_of_step = 1;
    } else if (current->time > MAX_TIME) {
        skip_frame(reader, TLOG_BAD_TIME);
    } else if (current->time < reader->last_time) {
        skip_frame(reader, TLOG_BACKWARD);
    } else if (jumps_ahead(current, reader->last_time)) {
        skip_frame(reader, TLOG_JUMPS_AHEAD);
    } else if (reader->may_be_out_of_step && !is_confirmed(current)) {
        extend_run(reader);
    } else {
        add_record(&reader->store, current);
        reader->last_time = current->time;
        reader->may_be_out_of_step = 0;
        reader->is_skipping = 0;
    }
}

tlog_reader *tlog_open(const char *folder)
{
    tlog_reader *reader = calloc(1, sizeof *reader);
    int error;

    if (reader == NULL)
        return NULL;
    if ((reader->frames = frames_new()) == NULL || (reader->folder = folder_open(folder)) == NULL) {
        error = errno;
        tlog_close(reader);
        errno = error;
        return NULL;
    }
    return reader;
}

size_t tlog_log_count(const tlog_reader *reader)
{
    return folder_log_count(reader->folder);
}

const tlog_unread *tlog_unread_entries(const tlog_reader *reader, size_t *count)
{
    return folder_unread_entries(reader->folder, count);
}

int tlog_read(tlog_reader *reader, size_t max_records, tlog_batch *batch)
{
    batch_store *store = &reader->store;

    assert(max_records >= 1 && max_records <= TLOG_MAX_BATCH);
    clear_store(store);
    reader->is_skipping = 0;

    if (reader->current == NULL) {
        if (reader->next_log == tlog_log_count(reader))
            return 0;
        open_next_log(reader);
    }

    /* Only a record can fill a batch, so a run of skipped frames is never split between two. */
    while (reader->current != NULL && has_room(store, max_records)) {
        judge_frame(reader);
        reader->current = frames_advance(reader->frames);
    }
    if (reader->current == NULL && frames_ending(reader->frames) != NULL)
        add_problem(store, frames_ending(reader->frames));

    batch->file = reader->name;
    batch->file_size = reader->size;
    batch->end = reader->current != NULL ? reader->current->offset : reader->size;
    batch->records = store->records;
    batch->record_count = store->record_count;
    batch->problems = store->problems;
    batch->problem_count = store->problem_count;
    return 1;
}

void tlog_close(tlog_reader *reader)
{
    if (reader->frames != NULL)
        frames_free(reader->frames);
    if (reader->folder != NULL)
        folder_close(reader->folder);
    free(reader);
}
