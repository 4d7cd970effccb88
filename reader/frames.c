#define _POSIX_C_SOURCE 200809L

#include "frames.h"

#include <errno.h>
#include <stdlib.h>

#define LENGTH_SIZE 2
#define TIME_SIZE 8
#define VEHICLE_SIZE 4
#define HEADER_SIZE (TIME_SIZE + VEHICLE_SIZE)
#define QUEUE_SIZE (1 + LOOK_AHEAD)

typedef struct {
    frame decoded;
    unsigned char body[MAX_LENGTH];
} slot;

struct frame_queue {
    FILE *file; /* This is NULL once there's no more to read from it. */
    int64_t size;
    int64_t read_offset;

    /* A ring of the current frame and those after it, up to read_offset. */
    slot slots[QUEUE_SIZE];
    size_t start;
    size_t count;

    int has_ending;
    tlog_problem ending;
};

static slot *slot_at(frame_queue *queue, size_t position)
{
    return &queue->slots[(queue->start + position) % QUEUE_SIZE];
}

static void close_file(frame_queue *queue)
{
    if (queue->file != NULL)
        fclose(queue->file);
    queue->file = NULL;
}

/* Stops reading the file, for a problem that comes after the frames in the queue. */
static tlog_problem *abandon_file(frame_queue *queue, tlog_fault fault)
{
    tlog_problem ending = {0};

    ending.fault = fault;
    ending.offset = queue->read_offset;
    if (fault == TLOG_UNREADABLE)
        ending.error = errno;
    queue->ending = ending;
    queue->has_ending = 1;
    close_file(queue);
    return &queue->ending;
}

/* Returns 0 if the two bytes couldn't both be read. For so few, this is much quicker than fread. */
static int read_length(FILE *file, uint16_t *length)
{
    int low, high;

    if ((low = getc_unlocked(file)) == EOF || (high = getc_unlocked(file)) == EOF)
        return 0;
    *length = (uint16_t)(high << 8 | low);
    return 1;
}

static void abandon_after_short_read(frame_queue *queue)
{
    abandon_file(queue, ferror(queue->file) ? TLOG_UNREADABLE : TLOG_SHRANK);
}

static uint64_t little_endian(const unsigned char *bytes, int count)
{
    uint64_t value = 0;

    while (count-- > 0)
        value = value << 8 | bytes[count];
    return value;
}

static frame decode(const unsigned char *body, size_t length, int64_t offset, int64_t file_size)
{
    frame decoded = {0};

    decoded.offset = offset;
    decoded.size = LENGTH_SIZE + (int64_t)length;
    decoded.ends_file = offset + decoded.size == file_size;
    decoded.is_too_short = length < HEADER_SIZE;
    if (!decoded.is_too_short) {
        decoded.time = little_endian(body, TIME_SIZE);
        decoded.vehicle = (uint32_t)little_endian(body + TIME_SIZE, VEHICLE_SIZE);
        decoded.payload = body + HEADER_SIZE;
        decoded.payload_size = length - HEADER_SIZE;
    }
    return decoded;
}

/* Adds the file's next frame to the queue, or else closes the file. */
static void read_frame(frame_queue *queue)
{
    slot *added = slot_at(queue, queue->count);
    int64_t bytes_left = queue->size - queue->read_offset;
    uint16_t length;

    if (bytes_left == 0) {
        close_file(queue);
        return;
    }
    if (bytes_left < LENGTH_SIZE) {
        abandon_file(queue, TLOG_CUT_LENGTH);
        return;
    }
    if (!read_length(queue->file, &length)) {
        abandon_after_short_read(queue);
        return;
    }

    bytes_left -= LENGTH_SIZE;
    if (length > bytes_left) {
        tlog_problem *problem = abandon_file(queue, TLOG_OVERRUN);

        problem->length = length;
        problem->bytes_left = bytes_left;
        return;
    }
    if (fread(added->body, 1, length, queue->file) != length) {
        abandon_after_short_read(queue);
        return;
    }

    added->decoded = decode(added->body, length, queue->read_offset, queue->size);
    if (queue->count > 0)
        slot_at(queue, queue->count - 1)->decoded.next = &added->decoded;
    queue->count++;
    queue->read_offset += added->decoded.size;
}

/* Fills the queue, and returns its first frame, if it has any. */
static const frame *read_ahead(frame_queue *queue)
{
    while (queue->file != NULL && queue->count < QUEUE_SIZE)
        read_frame(queue);
    return queue->count > 0 ? &slot_at(queue, 0)->decoded : NULL;
}

frame_queue *frames_new(void)
{
    return calloc(1, sizeof(frame_queue));
}

const frame *frames_start(frame_queue *queue, FILE *file, int64_t size)
{
    queue->file = file;
    queue->size = size;
    queue->read_offset = 0;
    queue->has_ending = 0;
    return read_ahead(queue);
}

const frame *frames_advance(frame_queue *queue)
{
    queue->start = (queue->start + 1) % QUEUE_SIZE;
    queue->count--;
    return read_ahead(queue);
}

const tlog_problem *frames_ending(const frame_queue *queue)
{
    return queue->has_ending ? &queue->ending : NULL;
}

void frames_free(frame_queue *queue)
{
    close_file(queue);
    free(queue);
}
