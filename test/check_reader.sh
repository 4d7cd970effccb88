#!/bin/sh
# Builds the C reader as C89, with sanitizers, and runs its own tests.
set -eu
here=$(dirname "$0")
${CC:-cc} -std=c89 -pedantic -Wall -Wextra -Werror -g -fsanitize=address,undefined \
  -fno-sanitize-recover=all -I "$here/../reader" "$here"/../reader/*.c "$here/check_reader.c" \
  -o check_reader
./check_reader
