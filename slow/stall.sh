#!/bin/sh
# Stalls the clients' readers for longer than any timeout. It takes about four minutes.
STALL=70 exec "$(dirname "$0")/../test/stalls.py"
