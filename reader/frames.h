/* Splits an open log into frames, and reads ahead so that each can be judged against those after it. */
#ifndef FRAMES_H
#define FRAMES_H

#include <stdio.h>

#include "tlog.h"

#define MAX_LENGTH 65535 /* The most that a frame's length can say. */
#define LOOK_AHEAD 2     /* How many frames are read beyond the current one. */

/* A frame that fits in its file, and has been read whole. */
typedef struct frame {
    int64_t offset;
    int64_t size;             /* How much of the file it takes up, with its length. */
    int ends_file;            /* This goes by the size that the file had when it was opened. */
    const struct frame *next; /* NULL if no whole frame follows, or it's beyond the look-ahead. */

    int is_too_short; /* If it has no room for a record, the rest is zero. */
    uint64_t time;
    uint32_t vehicle;
    const unsigned char *payload;
    size_t payload_size;
} frame;

typedef struct frame_queue frame_queue;

/* Returns NULL and sets errno on failure. */
frame_queue *frames_new(void);

/*
 * These two return the current frame, which lasts until the next call, or NULL if the file has no
 * more. Only then may another file be started. The queue reads just the first `size` bytes of the
 * file, and closes it. A file that's NULL has no frames.
 */
const frame *frames_start(frame_queue *queue, FILE *file, int64_t size);
const frame *frames_advance(frame_queue *queue);

/* Returns the problem that comes after the file's last whole frame, or NULL if there's none. */
const tlog_problem *frames_ending(const frame_queue *queue);

void frames_free(frame_queue *queue);

#endif
