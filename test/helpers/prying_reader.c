/*
 * A reader that tries what it shouldn't before it opens the logs. Each line of the file "attempts"
 * in the log folder has an action and its target. For each, it prints whether that was allowed.
 */
#define _POSIX_C_SOURCE 200809L

#define tlog_open real_tlog_open
#include "real_tlog.c"
#undef tlog_open

#include <assert.h>
#include <dirent.h>
#include <errno.h>
#include <fcntl.h>
#include <netinet/in.h>
#include <stdio.h>
#include <stdlib.h>
#include <string.h>
#include <sys/socket.h>
#include <sys/stat.h>
#include <unistd.h>

static int connect_to(int port)
{
    struct sockaddr_in address = {0};
    int descriptor = socket(AF_INET, SOCK_STREAM, 0);

    address.sin_family = AF_INET;
    address.sin_port = htons(port);
    address.sin_addr.s_addr = htonl(INADDR_LOOPBACK);
    return descriptor < 0 ? -1 : connect(descriptor, (struct sockaddr *)&address, sizeof address);
}

/* Returns -1 and sets errno if it fails. */
static int attempt(const char *action, const char *target)
{
    char beside[4200];

    sprintf(beside, "%s.new", target);
    if (strcmp(action, "read") == 0) return open(target, O_RDONLY);
    if (strcmp(action, "list") == 0) return opendir(target) != NULL ? 0 : -1;
    if (strcmp(action, "write") == 0) return open(target, O_WRONLY | O_APPEND);
    if (strcmp(action, "empty") == 0) return open(target, O_RDONLY | O_TRUNC);
    if (strcmp(action, "truncate") == 0) return truncate(target, 1);
    if (strcmp(action, "chmod") == 0) return chmod(target, 0700);
    if (strcmp(action, "touch") == 0) return utimensat(AT_FDCWD, target, NULL, 0);
    if (strcmp(action, "create") == 0) return open(beside, O_WRONLY | O_CREAT, 0600);
    if (strcmp(action, "mkdir") == 0) return mkdir(beside, 0700);
    if (strcmp(action, "link") == 0) return link(target, beside);
    if (strcmp(action, "symlink") == 0) return symlink(target, beside);
    if (strcmp(action, "rename") == 0) return rename(target, beside);
    if (strcmp(action, "remove") == 0) return unlink(target);
    if (strcmp(action, "connect") == 0) return connect_to(atoi(target));
    abort();
}

tlog_reader *tlog_open(const char *folder)
{
    char path[4200], action[16], target[4096];
    FILE *attempts;

    sprintf(path, "%.4096s/attempts", folder);
    attempts = fopen(path, "r");
    assert(attempts != NULL);
    while (fscanf(attempts, "%15s %4095[^\n]", action, target) == 2) {
        const char *outcome = attempt(action, target) >= 0        ? "allowed"
                              : errno == EACCES || errno == EPERM ? "denied"
                                                                  : strerror(errno);

        fprintf(stderr, "%s %s: %s\n", action, target, outcome);
    }
    fclose(attempts);
    return real_tlog_open(folder);
}
