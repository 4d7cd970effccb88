/* The rules that say whether a frame can be a record. tlog.h describes each of them. */
#ifndef DAMAGE_H
#define DAMAGE_H

#include "frames.h"

/*
 * Returns 1 and sets fault, if the frame has one. `last_time` is that of its file's last record, or
 * 0 if there's none.
 */
int find_fault(const frame *judged, uint64_t last_time, tlog_fault *fault);

/* Whether a frame that has no fault may be the first record after one that's too short. */
int is_confirmed(const frame *judged);

#endif
