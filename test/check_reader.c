/*
 * Tests the C reader by itself, in the current folder. check_reader.sh builds it with sanitizers,
 * which catch the memory errors that the reader's answers wouldn't show.
 */
#define _POSIX_C_SOURCE 200809L

#include <assert.h>
#include <errno.h>
#include <fcntl.h>
#include <stdio.h>
#include <string.h>
#include <sys/stat.h>
#include <unistd.h>

#include "tlog.h"

#define LENGTH_SIZE 2
#define HEADER_SIZE 12
#define BARE_FRAME (LENGTH_SIZE + HEADER_SIZE) /* The size of a record's frame that has no payload. */
#define EMPTY_FRAME LENGTH_SIZE                /* The size of a frame whose length is 0. */

/* With frames of this size, a change well ahead of the reader is beyond what stdio has fetched. */
#define BIG_FRAME 10000

#define NOWHERE (-1)
#define WRONG_TIME 1000

static void put_number(FILE *file, uint64_t value, int size)
{
    for (; size > 0; size--, value >>= 8)
        putc((int)(value & 255), file);
}

static void put_frame(FILE *file, uint64_t time, size_t payload_size)
{
    put_number(file, HEADER_SIZE + payload_size, LENGTH_SIZE);
    put_number(file, time, 8);
    put_number(file, 7, 4);
    while (payload_size-- > 0)
        putc((int)(time & 255), file);
}

/*
 * Writes a.tlog with `count` big frames, whose times are 0, 1, 2 and so on. But the one at position
 * `wrong` has WRONG_TIME and is left out of that series, and an empty frame comes before the one at
 * position `empty`.
 */
static void write_big_frames(int count, int wrong, int empty)
{
    FILE *file = fopen("a.tlog", "wb");
    int position, time = 0;

    for (position = 0; position < count; position++) {
        if (position == empty)
            put_number(file, 0, EMPTY_FRAME);
        put_frame(file, position == wrong ? WRONG_TIME : time++, BIG_FRAME - BARE_FRAME);
    }
    fclose(file);
}

/* Returns a reader that has a.tlog open, and has returned its first record. */
static tlog_reader *start_reading(void)
{
    tlog_reader *reader = tlog_open(".");
    tlog_batch batch;

    assert(tlog_read(reader, 1, &batch));
    return reader;
}

typedef struct {
    size_t records, problems;
    tlog_problem last_problem;
} totals;

/* Reads the rest, and closes the reader. The records' times must be 0, 1, 2 and so on from first. */
static totals finish(tlog_reader *reader, size_t max_records, int64_t first)
{
    totals found = {0};
    tlog_batch batch;
    size_t i, at;

    while (tlog_read(reader, max_records, &batch)) {
        assert(batch.record_count <= max_records);
        for (i = 0; i < batch.record_count; i++, found.records++) {
            const tlog_record *record = &batch.records[i];

            assert(record->time == first + (int64_t)found.records && record->vehicle == 7);
            for (at = 0; at < record->payload_size; at++)
                assert(record->payload[at] == (record->time & 255));
        }
        for (i = 0; i < batch.problem_count; i++, found.problems++)
            found.last_problem = batch.problems[i];
    }
    assert(!tlog_read(reader, max_records, &batch));
    tlog_close(reader);
    return found;
}

static void test_cut_at_every_byte(void)
{
    FILE *file = fopen("a.tlog", "wb");
    int i, size;

    for (i = 0; i < 3; i++)
        put_frame(file, i, 6); /* 20 bytes in all */
    fclose(file);

    for (size = 60; size >= 0; size--) {
        int extra = size % 20;
        totals found;

        assert(truncate("a.tlog", size) == 0);
        found = finish(tlog_open("."), 2, 0);
        assert(found.records == (size_t)size / 20 && found.problems == (extra > 0));
        if (extra > 0) {
            assert(found.last_problem.offset == size - extra);
            assert(found.last_problem.fault == (extra == 1 ? TLOG_CUT_LENGTH : TLOG_OVERRUN));
        }
        if (extra > 1)
            assert(found.last_problem.length == 18 && found.last_problem.bytes_left == extra - 2);
    }
}

static void test_largest_frames(void)
{
    FILE *file = fopen("a.tlog", "wb");
    totals found;
    int i;

    for (i = 0; i < 100; i++)
        put_frame(file, i, 65535 - HEADER_SIZE);
    fclose(file);
    found = finish(tlog_open("."), TLOG_MAX_BATCH, 0);
    assert(found.records == 100 && found.problems == 0);
}

/* A damaged frame comes before each record, and the last run may or may not have one after it. */
static void test_most_problems_in_a_batch(size_t records)
{
    FILE *file = fopen("new", "wb");
    tlog_reader *reader;
    totals found;
    size_t i;

    for (i = 0; i < records; i++) {
        put_frame(file, UINT64_MAX, 0);
        put_frame(file, i, 0);
    }
    if (records < TLOG_MAX_BATCH)
        put_number(file, 0, 2 * EMPTY_FRAME);
    put_number(file, 0, 1); /* Half of a length. */
    fclose(file);

    /* It takes the place of a log that was listed, which is one more problem. */
    fclose(fopen("a.tlog", "wb"));
    reader = tlog_open(".");
    assert(rename("new", "a.tlog") == 0);
    found = finish(reader, TLOG_MAX_BATCH, 0);
    assert(found.records == records && found.problems == TLOG_MAX_BATCH + 2);
}

/* Gives a file of 1,000 frames a new size after its first has been read. */
static totals read_while_resized(off_t frames)
{
    tlog_reader *reader;

    write_big_frames(1000, NOWHERE, NOWHERE);
    reader = start_reading();
    assert(truncate("a.tlog", frames * BIG_FRAME) == 0);
    return finish(reader, 100, 1);
}

static void test_files_that_change(void)
{
    totals found = read_while_resized(2000);
    tlog_reader *reader;

    assert(found.records == 999 && found.problems == 0);
    found = read_while_resized(900);
    assert(found.records == 899 && found.problems == 1 && found.last_problem.fault == TLOG_SHRANK);

    reader = tlog_open(".");
    assert(unlink("a.tlog") == 0);
    found = finish(reader, 1, 0);
    assert(found.last_problem.fault == TLOG_UNREADABLE && found.last_problem.error == ENOENT);
}

/* Returns the descriptor that a file is open as. */
static int descriptor_of(const char *path)
{
    struct stat wanted, status;
    int descriptor;

    assert(stat(path, &wanted) == 0);
    for (descriptor = 0; descriptor < 1024; descriptor++)
        if (fstat(descriptor, &status) == 0 && status.st_dev == wanted.st_dev
            && status.st_ino == wanted.st_ino)
            break;
    assert(descriptor < 1024);
    return descriptor;
}

/* Reads of a.tlog start to fail once its descriptor is swapped for a folder's. */
static void test_read_that_fails(void)
{
    int folder = open(".", O_RDONLY);
    tlog_reader *reader;
    totals found;

    write_big_frames(1000, NOWHERE, NOWHERE);
    reader = start_reading();
    assert(dup2(folder, descriptor_of("a.tlog")) >= 0);

    /* Frames that stdio has already fetched still come, and the report is of the first that doesn't. */
    found = finish(reader, 100, 1);
    assert(found.problems == 1 && found.last_problem.offset == (1 + (int64_t)found.records) * BIG_FRAME);
    assert(found.last_problem.fault == TLOG_UNREADABLE && found.last_problem.error == EISDIR);
    assert(close(folder) == 0 && unlink("a.tlog") == 0);
}

static void test_jump_wherever_a_batch_ends(void)
{
    int wrong;
    size_t max_records;

    /* A wrong time in one of the last two frames would be kept. */
    for (wrong = 0; wrong < 100 - 2; wrong++) {
        write_big_frames(100, wrong, NOWHERE);
        for (max_records = 1; max_records <= 4; max_records++) {
            totals found = finish(tlog_open("."), max_records, 0);

            assert(found.records == 99 && found.problems == 1);
            assert(found.last_problem.fault == TLOG_JUMPS_AHEAD);
            assert(found.last_problem.offset == wrong * BIG_FRAME);
            assert(found.last_problem.frames_skipped == 1);
            assert(found.last_problem.time == WRONG_TIME && found.last_problem.vehicle == 7);
        }
    }
}

/* Three damaged frames come after some records, and so at each place in the queue and in a batch. */
static void test_run_has_its_first_time_and_vehicle(void)
{
    int before, i;
    size_t max_records;

    for (before = 0; before < 12; before++) {
        FILE *file = fopen("a.tlog", "wb");

        for (i = 0; i < before; i++)
            put_frame(file, i, 0);
        for (i = 0; i < 3; i++) {
            put_number(file, HEADER_SIZE, LENGTH_SIZE);
            put_number(file, UINT64_MAX - i, 8);
            put_number(file, UINT32_MAX - i, 4);
        }
        put_frame(file, before, 0);
        fclose(file);

        for (max_records = 1; max_records <= 4; max_records++) {
            totals found = finish(tlog_open("."), max_records, 0);

            assert(found.problems == 1 && found.last_problem.frames_skipped == 3);
            assert(found.last_problem.offset == before * BARE_FRAME);
            assert(found.last_problem.time == UINT64_MAX && found.last_problem.vehicle == UINT32_MAX);
        }
    }
}

/*
 * The file is cut in one of the two frames after a wrong time, before it's opened or after. A frame
 * that isn't all there doesn't count against that time, and is reported last, in its own place.
 */
static void test_cut_after_a_wrong_time(void)
{
    /* These keep half of its length, its length, most of its time, its time, its header, and nearly all. */
    static const int cuts[] = {1, LENGTH_SIZE, LENGTH_SIZE + 7, LENGTH_SIZE + 8, BARE_FRAME, BIG_FRAME - 1};
    tlog_reader *reader;
    tlog_batch batch;
    int frame, cut, is_open;

    for (frame = 51; frame <= 52; frame++)
        for (cut = 0; cut < 6; cut++)
            for (is_open = 0; is_open <= 1; is_open++) {
                const off_t size = frame * BIG_FRAME + cuts[cut];
                const tlog_fault fault = is_open ? TLOG_SHRANK : cut == 0 ? TLOG_CUT_LENGTH : TLOG_OVERRUN;

                write_big_frames(100, 50, NOWHERE);
                assert(is_open || truncate("a.tlog", size) == 0);
                reader = start_reading();
                assert(truncate("a.tlog", size) == 0);

                assert(tlog_read(reader, TLOG_MAX_BATCH, &batch));
                assert(batch.record_count == 50 && batch.records[49].time == WRONG_TIME);
                assert(batch.problem_count == (size_t)frame - 50);
                assert(frame == 51 || batch.problems[0].fault == TLOG_BACKWARD);
                assert(batch.problems[frame - 51].fault == fault);
                assert(batch.problems[frame - 51].offset == frame * BIG_FRAME);
                assert(!tlog_read(reader, 1, &batch));
                tlog_close(reader);
            }
}

/*
 * An empty frame comes before the last two of 52, and then the file is cut while it's open. Unless
 * the last is all there, nothing confirms the one before it, even if that now ends the file.
 */
static void test_cut_after_an_empty_frame(void)
{
    static const int cuts[] = {0, 1, BARE_FRAME, BIG_FRAME - 1, BIG_FRAME};
    const off_t last_frame_start = 51 * BIG_FRAME + EMPTY_FRAME;
    int cut;
    size_t max_records;

    for (cut = 0; cut < 5; cut++)
        for (max_records = 1; max_records <= 4; max_records++) {
            const int is_whole = cuts[cut] == BIG_FRAME;
            tlog_reader *reader;
            totals found;

            write_big_frames(52, NOWHERE, 50);
            reader = start_reading();
            assert(truncate("a.tlog", last_frame_start + cuts[cut]) == 0);

            /* The totals leave out the first record, and the last two are both lost or both kept. */
            found = finish(reader, max_records, 1);
            assert(found.records == (is_whole ? 51 : 49) && found.problems == (is_whole ? 1 : 2));
            assert(found.last_problem.fault == (is_whole ? TLOG_TOO_SHORT : TLOG_SHRANK));
        }
}

/* Stet takes the reader's word for a file's size. Most of this file is a hole, which isn't read. */
static void test_size_beyond_32_bits(void)
{
    const int64_t size = (INT64_C(1) << 32) + BARE_FRAME;
    FILE *file = fopen("a.tlog", "wb");
    tlog_reader *reader;
    tlog_batch batch;

    put_frame(file, 0, 0);
    fclose(file);
    assert(truncate("a.tlog", size) == 0);
    reader = tlog_open(".");
    assert(tlog_read(reader, 1, &batch) && batch.file_size == size && batch.end == BARE_FRAME);
    tlog_close(reader);
    assert(unlink("a.tlog") == 0);
}

static void test_name_that_is_a_folder(void)
{
    totals found;

    assert(mkdir("a.tlog", 0700) == 0);
    found = finish(tlog_open("."), 1, 0);
    assert(found.problems == 1 && found.last_problem.fault == TLOG_NOT_FILE);
    assert(rmdir("a.tlog") == 0);
}

static void test_entries_that_are_not_read(void)
{
    tlog_reader *reader;
    const tlog_unread *unread;
    size_t count;

    assert(mkfifo("a.tlog.1", 0600) == 0 && mkdir("b", 0700) == 0);
    reader = tlog_open(".");
    unread = tlog_unread_entries(reader, &count);
    assert(tlog_log_count(reader) == 0 && count == 2);
    assert(strcmp(unread[0].name, "a.tlog.1") == 0 && !unread[0].is_subfolder);
    assert(strcmp(unread[1].name, "b") == 0 && unread[1].is_subfolder);
    tlog_close(reader);

    reader = tlog_open("b");
    tlog_unread_entries(reader, &count);
    assert(count == 0 && finish(reader, 1, 0).problems == 0);
    assert(unlink("a.tlog.1") == 0 && rmdir("b") == 0);
}

static int count_open_files(void)
{
    int descriptor, count = 0;

    for (descriptor = 0; descriptor < 1024; descriptor++)
        count += fcntl(descriptor, F_GETFD) != -1;
    return count;
}

int main(void)
{
    int open_files = count_open_files();

    assert(tlog_open("missing") == NULL && errno == ENOENT);
    test_cut_at_every_byte();
    test_largest_frames();
    test_most_problems_in_a_batch(TLOG_MAX_BATCH - 1);
    test_most_problems_in_a_batch(TLOG_MAX_BATCH);
    test_files_that_change();
    test_read_that_fails();
    test_jump_wherever_a_batch_ends();
    test_run_has_its_first_time_and_vehicle();
    test_cut_after_a_wrong_time();
    test_cut_after_an_empty_frame();
    test_size_beyond_32_bits();
    test_name_that_is_a_folder();
    test_entries_that_are_not_read();

    /* If the reader left files open, it would run out partway through a large folder. */
    assert(count_open_files() == open_files);
    return 0;
}
