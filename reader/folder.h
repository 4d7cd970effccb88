/* Lists a folder's entries, and later opens each log and says whether it's the one that was listed. */
#ifndef FOLDER_H
#define FOLDER_H

#include <stdio.h>

#include "tlog.h"

typedef struct log_folder log_folder;

typedef struct {
    const char *name; /* This lasts until the folder is closed. */
    FILE *file;       /* It's the caller's to close, or NULL if the log can't be read. */
    int64_t size;     /* As it was when the file was opened, or 0 if it couldn't be. */
    int has_problem;
    tlog_problem problem; /* Why there's no file, or else TLOG_REPLACED. */
} opened_log;

/* Returns NULL and sets errno on failure. */
log_folder *folder_open(const char *path);

size_t folder_log_count(const log_folder *folder);

const tlog_unread *folder_unread_entries(const log_folder *folder, size_t *count);

/* The logs are numbered from 0, in order of name. */
opened_log folder_open_log(const log_folder *folder, size_t number);

void folder_close(log_folder *folder);

#endif
