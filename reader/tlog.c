#include "tlog.h"

#include <assert.h>
#include <errno.h>
#include <stdio.h>
#include <stdlib.h>
#include <string.h>

#include "folder.h"

#define LENGTH_SIZE 2
#define TIME_SIZE 8
#define VEHICLE_SIZE 4
#define HEADER_SIZE (TIME_SIZE + VEHICLE_SIZE)
#define MAX_LENGTH 65535
#define MAX_TIME UINT64_C(253402300799999)
#define BUFFER_SIZE (1024 * 1024)
#define LOOK_AHEAD 2 /* A frame is judged against this many after it. */
#define QUEUE_SIZE (1 + LOOK_AHEAD)

/* A frame that fits in its file, and has been read whole. */
typedef struct {
    size_t length;
    unsigned char body[MAX_LENGTH];
} frame;

struct tlog_reader {
    log_folder *folder;
    size_t next_log;

    /* The place in the current file. Once there's no more to read from it, file is NULL. */
    const char *name;
    FILE *file;
    int64_t size; /* As it was when the file was opened. Whatever is added later isn't read. */
    int64_t read_offset;
    int64_t offset; /* That of the next frame to be judged. */
    uint64_t last_time;
    int may_be_out_of_step; /* Whether a frame has been too short since the file's last record. */

    /*
     * What has been read but isn't in a batch yet: a ring of the frames from offset to read_offset,
     * and then any problem that ended the file.
     */
    frame queue[QUEUE_SIZE];
    size_t queue_start;
    size_t queue_count;
    tlog_problem ending;
    int has_ending;

    /*
     * The current batch. It may start with TLOG_REPLACED, and at most one run of skipped frames
     * comes before each record. A batch that isn't full may end with one more run, and then the
     * problem that ends its file.
     */
    tlog_record records[TLOG_MAX_BATCH];
    size_t record_count;
    tlog_problem problems[TLOG_MAX_BATCH + 2];
    size_t problem_count;
    int is_skipping;
    unsigned char buffer[BUFFER_SIZE];
    size_t buffer_used;
};

tlog_reader *tlog_open(const char *folder)
{
    tlog_reader *reader = calloc(1, sizeof *reader);
    int error;

    if (reader == NULL)
        return NULL;
    reader->folder = folder_open(folder);
    if (reader->folder == NULL) {
        error = errno;
        free(reader);
        errno = error;
        return NULL;
    }
    return reader;
}

size_t tlog_log_count(const tlog_reader *reader)
{
    return folder_log_count(reader->folder);
}

const tlog_unread *tlog_unread_entries(const tlog_reader *reader, size_t *count)
{
    return folder_unread_entries(reader->folder, count);
}

static void close_file(tlog_reader *reader)
{
    if (reader->file != NULL)
        fclose(reader->file);
    reader->file = NULL;
}

void tlog_close(tlog_reader *reader)
{
    close_file(reader);
    folder_close(reader->folder);
    free(reader);
}

static tlog_problem problem_at(int64_t offset, tlog_fault fault)
{
    tlog_problem problem = {0};

    problem.fault = fault;
    problem.offset = offset;
    return problem;
}

static void add_problem(tlog_reader *reader, tlog_problem problem)
{
    assert(reader->problem_count < sizeof reader->problems / sizeof problem);
    reader->problems[reader->problem_count++] = problem;
}

/* Stops reading the current file, for a problem that's reported after the frames in the queue. */
static tlog_problem *abandon_file(tlog_reader *reader, tlog_fault fault)
{
    reader->ending = problem_at(reader->read_offset, fault);
    reader->has_ending = 1;
    if (fault == TLOG_UNREADABLE)
        reader->ending.error = errno;
    close_file(reader);
    return &reader->ending;
}

static void open_next_file(tlog_reader *reader)
{
    opened_log log = folder_open_log(reader->folder, reader->next_log++);

    reader->name = log.name;
    reader->file = log.file;
    reader->size = log.size;
    reader->read_offset = 0;
    reader->offset = 0;
    reader->last_time = 0;
    reader->may_be_out_of_step = 0;
    if (log.has_problem)
        add_problem(reader, log.problem);
}

/* Returns 0, having abandoned the file, if the bytes couldn't all be read. */
static int read_bytes(tlog_reader *reader, unsigned char *into, size_t count)
{
    if (fread(into, 1, count, reader->file) == count)
        return 1;
    abandon_file(reader, ferror(reader->file) ? TLOG_UNREADABLE : TLOG_SHRANK);
    return 0;
}

static uint64_t little_endian(const unsigned char *bytes, int count)
{
    uint64_t value = 0;

    while (count-- > 0)
        value = value << 8 | bytes[count];
    return value;
}

/* These two need a frame that's long enough for a record. */
static uint64_t time_of(const frame *whole)
{
    return little_endian(whole->body, TIME_SIZE);
}

static uint32_t vehicle_of(const frame *whole)
{
    return (uint32_t)little_endian(whole->body + TIME_SIZE, VEHICLE_SIZE);
}

/* Counts a frame in the run of skipped frames that's under way. */
static void extend_run(tlog_reader *reader, const frame *skipped)
{
    tlog_problem *run;

    assert(reader->is_skipping);
    run = &reader->problems[reader->problem_count - 1];
    run->frames_skipped++;
    run->bytes_skipped += LENGTH_SIZE + skipped->length;
}

static void skip_frame(tlog_reader *reader, tlog_fault fault, const frame *damaged)
{
    if (!reader->is_skipping) {
        tlog_problem first = problem_at(reader->offset, fault);

        if (fault != TLOG_TOO_SHORT) {
            first.time = time_of(damaged);
            first.vehicle = vehicle_of(damaged);
        }
        add_problem(reader, first);
    }
    reader->is_skipping = 1;
    extend_run(reader, damaged);
}

static frame *queued(tlog_reader *reader, size_t position)
{
    return &reader->queue[(reader->queue_start + position) % QUEUE_SIZE];
}

/* Whether the first frame in the queue, which has this time, jumps ahead as tlog.h defines it. */
static int jumps_ahead(tlog_reader *reader, uint64_t time)
{
    size_t i;

    if (reader->queue_count < QUEUE_SIZE)
        return 0;
    for (i = 1; i <= LOOK_AHEAD; i++) {
        const frame *next = queued(reader, i);
        uint64_t next_time;

        if (next->length < HEADER_SIZE)
            return 0;
        next_time = time_of(next);
        if (next_time >= time || next_time < reader->last_time)
            return 0;
    }
    return 1;
}

/* Whether the first frame in the queue, which has this time, is confirmed as tlog.h defines it. */
static int is_confirmed(tlog_reader *reader, uint64_t time)
{
    const frame *next = queued(reader, 1);

    if (reader->queue_count == 1)
        return reader->read_offset == reader->size;
    return next->length >= HEADER_SIZE && time_of(next) >= time && time_of(next) <= MAX_TIME;
}

/* Adds the first frame in the queue to the batch, as a record or as damage. */
static void decode_frame(tlog_reader *reader)
{
    const frame *first = queued(reader, 0);
    tlog_record *record;
    uint64_t time;

    if (first->length < HEADER_SIZE) {
        skip_frame(reader, TLOG_TOO_SHORT, first);
        reader->may_be_out_of_step = 1;
        return;
    }
    time = time_of(first);
    if (time > MAX_TIME) {
        skip_frame(reader, TLOG_BAD_TIME, first);
        return;
    }
    if (time < reader->last_time) {
        skip_frame(reader, TLOG_BACKWARD, first);
        return;
    }
    if (jumps_ahead(reader, time)) {
        skip_frame(reader, TLOG_JUMPS_AHEAD, first);
        return;
    }
    if (reader->may_be_out_of_step && !is_confirmed(reader, time)) {
        extend_run(reader, first);
        return;
    }

    record = &reader->records[reader->record_count++];
    record->offset = reader->offset;
    record->time = (int64_t)time;
    record->vehicle = vehicle_of(first);
    record->payload_size = first->length - HEADER_SIZE;
    record->payload =
        memcpy(reader->buffer + reader->buffer_used, first->body + HEADER_SIZE, record->payload_size);
    reader->buffer_used += record->payload_size;
    reader->last_time = time;
    reader->may_be_out_of_step = 0;
    reader->is_skipping = 0;
}

/* Adds the file's next frame to the queue, or else closes the file. */
static void read_frame(tlog_reader *reader)
{
    unsigned char prefix[LENGTH_SIZE];
    frame *next = queued(reader, reader->queue_count);
    int64_t bytes_left = reader->size - reader->read_offset;
    uint16_t length;

    if (bytes_left == 0) {
        close_file(reader);
        return;
    }
    if (bytes_left < LENGTH_SIZE) {
        abandon_file(reader, TLOG_CUT_LENGTH);
        return;
    }
    if (!read_bytes(reader, prefix, LENGTH_SIZE))
        return;

    length = (uint16_t)little_endian(prefix, LENGTH_SIZE);
    bytes_left -= LENGTH_SIZE;
    if (length > bytes_left) {
        tlog_problem *problem = abandon_file(reader, TLOG_OVERRUN);

        problem->length = length;
        problem->bytes_left = bytes_left;
        return;
    }
    if (!read_bytes(reader, next->body, length))
        return;

    next->length = length;
    reader->queue_count++;
    reader->read_offset += LENGTH_SIZE + length;
}

/* Adds whatever comes next in the current file to the batch. */
static void advance(tlog_reader *reader)
{
    while (reader->file != NULL && reader->queue_count < QUEUE_SIZE)
        read_frame(reader);

    if (reader->queue_count > 0) {
        decode_frame(reader);
        reader->offset += LENGTH_SIZE + queued(reader, 0)->length;
        reader->queue_start = (reader->queue_start + 1) % QUEUE_SIZE;
        reader->queue_count--;
    } else if (reader->has_ending) {
        add_problem(reader, reader->ending);
        reader->has_ending = 0;
    }
}

static int is_between_files(const tlog_reader *reader)
{
    return reader->file == NULL && reader->queue_count == 0 && !reader->has_ending;
}

int tlog_read(tlog_reader *reader, size_t max_records, tlog_batch *batch)
{
    assert(max_records >= 1 && max_records <= TLOG_MAX_BATCH);
    reader->record_count = 0;
    reader->problem_count = 0;
    reader->buffer_used = 0;
    reader->is_skipping = 0;

    if (is_between_files(reader)) {
        if (reader->next_log == tlog_log_count(reader))
            return 0;
        open_next_file(reader);
    }

    /* Only a record can fill a batch, so a run of skipped frames is never split between two. */
    while (!is_between_files(reader) && reader->record_count < max_records
           && BUFFER_SIZE - reader->buffer_used >= MAX_LENGTH)
        advance(reader);

    batch->file = reader->name;
    batch->file_size = reader->size;
    batch->end = is_between_files(reader) ? reader->size : reader->offset;
    batch->records = reader->records;
    batch->record_count = reader->record_count;
    batch->problems = reader->problems;
    batch->problem_count = reader->problem_count;
    return 1;
}
