/* Goes through each log's frames, and gathers them into batches of records and problems. */
#include "tlog.h"

#include <assert.h>
#include <errno.h>
#include <stdlib.h>
#include <string.h>

#include "damage.h"
#include "folder.h"
#include "frames.h"

#define BUFFER_SIZE (1024 * 1024)

/* The memory of the current batch. */
typedef struct {
    tlog_record records[TLOG_MAX_BATCH];
    size_t record_count;

    /*
     * A batch may start with TLOG_REPLACED, and end with the problem that ends its file. In between,
     * a run of skipped frames may come before each record that it has room for.
     */
    tlog_problem problems[1 + TLOG_MAX_BATCH + 1];
    size_t problem_count;

    unsigned char payloads[BUFFER_SIZE];
    size_t payloads_used;
} batch_store;

struct tlog_reader {
    log_folder *folder;
    size_t next_log;

    /* The place in the current log. */
    const char *name;
    int64_t size;
    frame_queue *frames;
    const frame *current; /* The next frame to be judged, or NULL between logs. */
    uint64_t last_time;   /* That of the log's last record, or 0. */

    batch_store store;
};

static void clear_store(batch_store *store)
{
    store->record_count = 0;
    store->problem_count = 0;
    store->payloads_used = 0;
}

static int has_room(const batch_store *store, size_t max_records)
{
    return store->record_count < max_records && BUFFER_SIZE - store->payloads_used >= MAX_LENGTH;
}

static void add_record(batch_store *store, const frame *sound)
{
    tlog_record *record = &store->records[store->record_count++];

    record->offset = sound->offset;
    record->time = (int64_t)sound->time;
    record->vehicle = sound->vehicle;
    record->payload = memcpy(store->payloads + store->payloads_used, sound->payload, sound->payload_size);
    record->payload_size = sound->payload_size;
    store->payloads_used += sound->payload_size;
}

static void add_problem(batch_store *store, const tlog_problem *problem)
{
    assert(store->problem_count < sizeof store->problems / sizeof *problem);
    store->problems[store->problem_count++] = *problem;
}

static void open_next_log(tlog_reader *reader)
{
    opened_log log = folder_open_log(reader->folder, reader->next_log++);

    if (log.has_problem)
        add_problem(&reader->store, &log.problem);
    reader->name = log.name;
    reader->size = log.size;
    reader->current = frames_start(reader->frames, log.file, log.size);
    reader->last_time = 0;
}

static void take_record(tlog_reader *reader)
{
    add_record(&reader->store, reader->current);
    reader->last_time = reader->current->time;
    reader->current = frames_advance(reader->frames);
}

/* Whether the current frame belongs to a run of skipped frames that has reached it. */
static int continues_run(const tlog_reader *reader, int run_has_short_frame)
{
    tlog_fault fault;

    if (reader->current == NULL)
        return 0;
    return find_fault(reader->current, reader->last_time, &fault)
           || (run_has_short_frame && !is_confirmed(reader->current));
}

/* Skips the current frame, which has this fault, and all the others before the log's next record. */
static void skip_run(tlog_reader *reader, tlog_fault fault)
{
    tlog_problem run = {0};
    int has_short_frame = 0;

    run.fault = fault;
    run.offset = reader->current->offset;
    run.time = reader->current->time;
    run.vehicle = reader->current->vehicle;
    do {
        has_short_frame |= reader->current->is_too_short;
        run.frames_skipped++;
        run.bytes_skipped += reader->current->size;
        reader->current = frames_advance(reader->frames);
    } while (continues_run(reader, has_short_frame));
    add_problem(&reader->store, &run);
}

tlog_reader *tlog_open(const char *folder)
{
    tlog_reader *reader = calloc(1, sizeof *reader);
    int error;

    if (reader == NULL)
        return NULL;
    if ((reader->frames = frames_new()) == NULL || (reader->folder = folder_open(folder)) == NULL) {
        error = errno;
        tlog_close(reader);
        errno = error;
        return NULL;
    }
    return reader;
}

size_t tlog_log_count(const tlog_reader *reader)
{
    return folder_log_count(reader->folder);
}

const tlog_unread *tlog_unread_entries(const tlog_reader *reader, size_t *count)
{
    return folder_unread_entries(reader->folder, count);
}

int tlog_read(tlog_reader *reader, size_t max_records, tlog_batch *batch)
{
    batch_store *store = &reader->store;

    assert(max_records >= 1 && max_records <= TLOG_MAX_BATCH);
    clear_store(store);

    if (reader->current == NULL) {
        if (reader->next_log == tlog_log_count(reader))
            return 0;
        open_next_log(reader);
    }

    while (reader->current != NULL && has_room(store, max_records)) {
        tlog_fault fault;

        if (find_fault(reader->current, reader->last_time, &fault))
            skip_run(reader, fault);
        else
            take_record(reader);
    }
    if (reader->current == NULL && frames_ending(reader->frames) != NULL)
        add_problem(store, frames_ending(reader->frames));

    batch->file = reader->name;
    batch->file_size = reader->size;
    batch->end = reader->current != NULL ? reader->current->offset : reader->size;
    batch->records = store->records;
    batch->record_count = store->record_count;
    batch->problems = store->problems;
    batch->problem_count = store->problem_count;
    return 1;
}

void tlog_close(tlog_reader *reader)
{
    if (reader->frames != NULL)
        frames_free(reader->frames);
    if (reader->folder != NULL)
        folder_close(reader->folder);
    free(reader);
}
