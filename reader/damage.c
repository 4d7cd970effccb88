#include "damage.h"

#define MAX_TIME UINT64_C(253402300799999)

static int jumps_ahead(const frame *judged, uint64_t last_time)
{
    const frame *later = judged;
    int i;

    for (i = 0; i < LOOK_AHEAD; i++) {
        later = later->next;
        if (later == NULL || later->is_too_short || later->time >= judged->time || later->time < last_time)
            return 0;
    }
    return 1;
}

int find_fault(const frame *judged, uint64_t last_time, tlog_fault *fault)
{
    if (judged->is_too_short)
        *fault = TLOG_TOO_SHORT;
    else if (judged->time > MAX_TIME)
        *fault = TLOG_BAD_TIME;
    else if (judged->time < last_time)
        *fault = TLOG_BACKWARD;
    else if (jumps_ahead(judged, last_time))
        *fault = TLOG_JUMPS_AHEAD;
    else
        return 0;
    return 1;
}

int is_confirmed(const frame *judged)
{
    const frame *next = judged->next;

    if (next == NULL)
        return judged->ends_file;
    return !next->is_too_short && next->time >= judged->time && next->time <= MAX_TIME;
}
