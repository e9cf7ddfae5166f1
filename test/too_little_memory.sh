#!/bin/sh
set -e

# The relay refuses to start if it would promise more memory than the process may use.
code=0
STET_MEMORY=200M timeout 20 "$PROGRAM" --listen "127.0.0.1:$PORT" --memory-mib 256 2>log || code=$?
test "$code" = 2
grep -q 'need more memory' log
