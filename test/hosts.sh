#!/bin/sh
# Builds the library for C, and runs the programs in hosts/c against it.
set -eu

stet build --lib c gestures.stet -o dist/c
cc -O2 -c dist/c/gestures_rt.c -o dist/gestures_rt.o

compile() {
  program=$1
  shift
  cc -O2 -Wall -Wextra -Werror -iquote dist/c "$@" dist/gestures_rt.o dist/c/libgestures.a \
    -pthread -lm -o "dist/$program"
}

compile demo hosts/c/demo.c
dist/demo > dist/demo.txt
diff hosts/c/demo.expected dist/demo.txt

compile test_chaos hosts/c/test_chaos.c hosts/c/rig.c
dist/test_chaos

compile test_visits hosts/c/test_visits.c hosts/c/rig.c
dist/test_visits

compile test_sharing hosts/c/test_sharing.c hosts/c/rig.c
dist/test_sharing

compile test_load hosts/c/test_load.c hosts/c/rig.c
dist/test_load
