/*
 * A reader that gives whatever answers it's told to, true or not. They're in the file "answers" in
 * the log folder, which test/lying_reader_is_stopped.py writes.
 */
#include "tlog.h"

#include <assert.h>
#include <stdio.h>
#include <stdlib.h>

#define MAX_ITEMS 16

struct tlog_reader {
    FILE *answers;
    size_t log_count;
    char file[256];
    tlog_record records[MAX_ITEMS];
    tlog_problem problems[MAX_ITEMS];
};

static const unsigned char payload[65536];

static int64_t next_number(tlog_reader *reader)
{
    long long number;
    int count = fscanf(reader->answers, "%lld", &number);

    assert(count == 1);
    return number;
}

tlog_reader *tlog_open(const char *folder)
{
    tlog_reader *reader = calloc(1, sizeof *reader);
    char path[4200];

    sprintf(path, "%.4096s/answers", folder);
    reader->answers = fopen(path, "r");
    reader->log_count = next_number(reader);
    return reader;
}

size_t tlog_log_count(const tlog_reader *reader)
{
    return reader->log_count;
}

const tlog_unread *tlog_unread_entries(const tlog_reader *reader, size_t *count)
{
    (void)reader;
    *count = 0;
    return NULL;
}

int tlog_read(tlog_reader *reader, size_t max_records, tlog_batch *batch)
{
    size_t i;

    (void)max_records;
    if (fscanf(reader->answers, "%255s", reader->file) != 1)
        return 0;
    batch->file = reader->file;
    batch->file_size = next_number(reader);
    batch->end = next_number(reader);

    batch->records = reader->records;
    batch->record_count = next_number(reader);
    assert(batch->record_count <= MAX_ITEMS);
    for (i = 0; i < batch->record_count; i++) {
        reader->records[i].offset = next_number(reader);
        reader->records[i].time = next_number(reader);
        reader->records[i].payload = payload;
        reader->records[i].payload_size = next_number(reader);
    }

    batch->problems = reader->problems;
    batch->problem_count = next_number(reader);
    assert(batch->problem_count <= MAX_ITEMS);
    for (i = 0; i < batch->problem_count; i++) {
        reader->problems[i].fault = TLOG_OVERRUN;
        reader->problems[i].offset = next_number(reader);
        reader->problems[i].length = next_number(reader);
        reader->problems[i].bytes_left = next_number(reader);
    }
    return 1;
}

void tlog_close(tlog_reader *reader)
{
    fclose(reader->answers);
    free(reader);
}
