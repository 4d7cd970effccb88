#define _GNU_SOURCE
#define _FILE_OFFSET_BITS 64

#include "folder.h"

#include <dirent.h>
#include <errno.h>
#include <fcntl.h>
#include <stdlib.h>
#include <string.h>
#include <strings.h>
#include <sys/stat.h>
#include <unistd.h>

#define SUFFIX ".tlog"

/* A log, as it was when the folder was listed. */
typedef struct {
    const char *name;
    int was_seen; /* If it couldn't be looked at, the rest is zero. */
    dev_t device;
    ino_t inode;
    uint64_t birth;
    int64_t size;
} listed_log;

struct log_folder {
    int descriptor;
    struct dirent **entries; /* These own the names in the two lists below. */
    size_t entry_count;
    tlog_unread *unread;
    size_t unread_count;
    listed_log *logs;
    size_t log_count;
};

static int ends_in_suffix(const char *name)
{
    const char *dot = strrchr(name, '.');

    return dot != NULL && strcasecmp(dot, SUFFIX) == 0;
}

static int has_suffix_inside(const char *name)
{
    return strcasestr(name, SUFFIX ".") != NULL;
}

/* This leaves out what's sure to be ignored. Some file systems don't give an entry's type. */
static int may_matter(const struct dirent *entry)
{
    const char *name = entry->d_name;

    if (strcmp(name, ".") == 0 || strcmp(name, "..") == 0)
        return 0;
    return ends_in_suffix(name) || has_suffix_inside(name) || entry->d_type == DT_DIR
           || entry->d_type == DT_UNKNOWN;
}

/* This isn't alphasort, whose order depends on the locale. */
static int by_name(const struct dirent **a, const struct dirent **b)
{
    return strcmp((*a)->d_name, (*b)->d_name);
}

/*
 * Returns when a file was created, or 0 if the system doesn't say. That tells it from a removed
 * file whose inode it was given. With an empty name, the descriptor is the file's own.
 */
static uint64_t birth_of(int descriptor, const char *name)
{
#ifdef STATX_BTIME
    struct statx status;

    if (statx(descriptor, name, AT_EMPTY_PATH | AT_SYMLINK_NOFOLLOW, STATX_BTIME, &status) == 0
        && (status.stx_mask & STATX_BTIME))
        return (uint64_t)status.stx_btime.tv_sec * 1000000000 + status.stx_btime.tv_nsec;
#else
    (void)descriptor;
    (void)name;
#endif
    return 0;
}

static listed_log list_log(int folder, const char *name)
{
    listed_log listed = {0};
    struct stat status;

    listed.name = name;
    if (fstatat(folder, name, &status, AT_SYMLINK_NOFOLLOW) == 0) {
        listed.was_seen = 1;
        listed.device = status.st_dev;
        listed.inode = status.st_ino;
        listed.birth = birth_of(folder, name);
        listed.size = status.st_size;
    }
    return listed;
}

/* Whether an open file is the one that was listed, and is no shorter than it was. */
static int is_as_listed(const listed_log *listed, int descriptor, const struct stat *status)
{
    return listed->was_seen && status->st_dev == listed->device && status->st_ino == listed->inode
           && birth_of(descriptor, "") == listed->birth && status->st_size >= listed->size;
}

static int is_subfolder(int folder, const struct dirent *entry)
{
    struct stat status;

    if (fstatat(folder, entry->d_name, &status, AT_SYMLINK_NOFOLLOW) != 0)
        return entry->d_type == DT_DIR;
    return S_ISDIR(status.st_mode);
}

static void add_entry(log_folder *folder, const struct dirent *entry)
{
    tlog_unread unread;

    if (ends_in_suffix(entry->d_name)) {
        folder->logs[folder->log_count++] = list_log(folder->descriptor, entry->d_name);
        return;
    }
    unread.name = entry->d_name;
    unread.is_subfolder = is_subfolder(folder->descriptor, entry);
    if (unread.is_subfolder || has_suffix_inside(unread.name))
        folder->unread[folder->unread_count++] = unread;
}

/* Returns 0 and sets errno on failure. */
static int list_entries(log_folder *folder, const char *path)
{
    int count = scandir(path, &folder->entries, may_matter, by_name);
    size_t i;

    if (count <= 0)
        return count == 0;
    folder->entry_count = (size_t)count;
    folder->unread = calloc(folder->entry_count, sizeof *folder->unread);
    folder->logs = calloc(folder->entry_count, sizeof *folder->logs);
    if (folder->unread == NULL || folder->logs == NULL)
        return 0;
    for (i = 0; i < folder->entry_count; i++)
        add_entry(folder, folder->entries[i]);
    return 1;
}

log_folder *folder_open(const char *path)
{
    log_folder *folder = calloc(1, sizeof *folder);
    int error;

    if (folder == NULL)
        return NULL;
    folder->descriptor = open(path, O_RDONLY | O_DIRECTORY | O_CLOEXEC);
    if (folder->descriptor < 0 || !list_entries(folder, path)) {
        error = errno;
        folder_close(folder);
        errno = error;
        return NULL;
    }
    return folder;
}

size_t folder_log_count(const log_folder *folder)
{
    return folder->log_count;
}

const tlog_unread *folder_unread_entries(const log_folder *folder, size_t *count)
{
    *count = folder->unread_count;
    return folder->unread;
}

static void set_problem(opened_log *log, tlog_fault fault)
{
    log->has_problem = 1;
    log->problem.fault = fault;
    if (fault == TLOG_UNREADABLE)
        log->problem.error = errno;
}

opened_log folder_open_log(const log_folder *folder, size_t number)
{
    const listed_log *listed = &folder->logs[number];
    opened_log log = {0};
    struct stat status;
    int descriptor;

    log.name = listed->name;

    /* Without O_NONBLOCK, opening a pipe would wait for a writer. */
    descriptor = openat(folder->descriptor, log.name, O_RDONLY | O_NOFOLLOW | O_NONBLOCK | O_CLOEXEC);
    if (descriptor < 0) {
        set_problem(&log, errno == ELOOP ? TLOG_NOT_FILE : TLOG_UNREADABLE);
        return log;
    }

    if (fstat(descriptor, &status) != 0)
        set_problem(&log, TLOG_UNREADABLE);
    else if (!S_ISREG(status.st_mode))
        set_problem(&log, TLOG_NOT_FILE);
    else if ((log.file = fdopen(descriptor, "rb")) == NULL)
        set_problem(&log, TLOG_UNREADABLE);
    else
        log.size = status.st_size;

    if (log.file == NULL)
        close(descriptor);
    else if (!is_as_listed(listed, descriptor, &status))
        set_problem(&log, TLOG_REPLACED);
    return log;
}

void folder_close(log_folder *folder)
{
    size_t i;

    if (folder->descriptor >= 0)
        close(folder->descriptor);
    for (i = 0; i < folder->entry_count; i++)
        free(folder->entries[i]);
    free(folder->entries);
    free(folder->unread);
    free(folder->logs);
    free(folder);
}
