#!/bin/sh
# Builds the library for C, and runs README.md's example and the programs in hosts/c against it.
set -eu

stet build --lib c gestures.stet -o dist/c
cc -O2 -c dist/c/gestures_rt.c -o dist/gestures_rt.o

compile() {
  program=$1
  shift
  cc -O2 -Wall -Wextra -Werror -iquote dist/c "$@" dist/gestures_rt.o dist/c/libgestures.a \
    -pthread -lm -o "dist/$program"
}

readme_block() { sed -n "/^\`\`\`$1\$/,/^\`\`\`\$/p" README.md | sed '1d;$d'; }

readme_block c > dist/example.c
compile example dist/example.c
dist/example > dist/example.txt
readme_block text | diff - dist/example.txt

compile demo hosts/c/demo.c
dist/demo > dist/demo.txt
diff hosts/c/demo.expected dist/demo.txt

# These take a while, so they run side by side.
pids=
for name in test_chaos test_visits test_sharing test_throws test_sizes test_mishaps test_load; do
  (compile $name hosts/c/$name.c hosts/c/rig.c && dist/$name) &
  pids="$pids $!"
done

status=0
for pid in $pids; do wait $pid || status=1; done
exit $status
