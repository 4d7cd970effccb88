/*
 * tlog: reads a folder of vehicle telemetry logs.
 *
 * A log is a regular file whose name ends in ".tlog", in any mix of capitals. It holds frames, one
 * after another, and nothing else. All numbers are unsigned and little-endian.
 *
 *     2 bytes   length: how many bytes of the frame follow these two
 *     8 bytes   time, in milliseconds since 1970 in UTC, up to the end of the year 9999
 *     4 bytes   vehicle number
 *     the rest  payload, which may be empty
 *
 * Within a file, no time is earlier than the one before it. Different files may overlap in time.
 *
 * Zeroed bytes read as frames that are too short, and may end in the middle of a real one. So after
 * a frame that's too short, the file's next record has to be confirmed: either it ends just where
 * the file does, or the frame after it fits in the file, has room for a record, and is dated no
 * earlier than it and no later than 9999. A frame that isn't confirmed joins the skipped ones.
 *
 * There's no global state, but one reader must only be used by one thread at a time.
 */
#ifndef TLOG_H
#define TLOG_H

#include <stddef.h>
#include <stdint.h>

#define TLOG_MAX_BATCH 4096

typedef struct tlog_reader tlog_reader;

typedef struct {
    int64_t offset; /* Where the frame starts in its file. */
    int64_t time;
    uint32_t vehicle;
    const unsigned char *payload;
    size_t payload_size;
} tlog_record;

typedef enum {
    /* The file isn't the one that was listed, or is shorter than it was. It's still read. */
    TLOG_REPLACED,

    /* After these, the reader goes on to the next file. */
    TLOG_NOT_FILE,   /* The name is that of a folder, a link, a pipe or a device. */
    TLOG_UNREADABLE, /* A system call failed. */
    TLOG_SHRANK,     /* The file got shorter while it was being read. */
    TLOG_CUT_LENGTH, /* Only one byte of the frame's length is there. */
    TLOG_OVERRUN,    /* The frame runs past the end of the file. */

    /* After these, it goes on to the next frame. */
    TLOG_TOO_SHORT, /* The frame has no room for a time and a vehicle. */
    TLOG_BAD_TIME,  /* The time is after the year 9999. */
    TLOG_BACKWARD,  /* The time is before that of the last record returned from this file. */

    /*
     * The frame has none of those faults, but the next two fit in the file and have room for a
     * record, and both of their times are before its own, and not before that last record's.
     */
    TLOG_JUMPS_AHEAD
} tlog_fault;

typedef struct {
    tlog_fault fault;
    int64_t offset;
    int64_t frames_skipped; /* Damaged frames in a row are one problem, with the first one's fault. */
    int64_t bytes_skipped;  /* How much of the file those frames take up. */
    uint64_t time;          /* Unless the first of them is TLOG_TOO_SHORT: its time as it's stored, */
    uint32_t vehicle;       /* and its vehicle. */
    uint16_t length;        /* For TLOG_OVERRUN: the length that the frame gives, */
    int64_t bytes_left;     /* and how many bytes the file has after that length. */
    int error;              /* For TLOG_UNREADABLE: the errno. */
} tlog_problem;

/* All of a batch is from one file. The reader owns its memory, and reuses it in the next call. */
typedef struct {
    const char *file;
    int64_t file_size; /* As it was when the file was opened, or 0 if it couldn't be. */
    int64_t end;       /* Where the next batch will start, or file_size if the file is done with. */
    const tlog_record *records;
    size_t record_count;
    const tlog_problem *problems;
    size_t problem_count;
} tlog_batch;

/* An entry that may hold records, but isn't read because it doesn't have a log's name. */
typedef struct {
    const char *name;
    int is_subfolder; /* If it isn't, it has ".tlog." in its name, in any mix of capitals. */
} tlog_unread;

/* Lists the logs in a folder, to be read in order of name. Returns NULL and sets errno on failure. */
tlog_reader *tlog_open(const char *folder);

size_t tlog_log_count(const tlog_reader *reader);

/* Returns them in order of name, and sets count. They last until the reader is closed. */
const tlog_unread *tlog_unread_entries(const tlog_reader *reader, size_t *count);

/*
 * Reads on from where the last call stopped, for at most max_records, which must be from 1 to
 * TLOG_MAX_BATCH. A batch may have fewer, or none. Returns 0 when every file has been read, and
 * otherwise 1.
 */
int tlog_read(tlog_reader *reader, size_t max_records, tlog_batch *batch);

void tlog_close(tlog_reader *reader);

#endif
