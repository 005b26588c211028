#!/bin/sh
# Runs the built program, $PROGRAM, on a trace that comes through a pipe.
set -eu

printf 'guest 1000 5000 4K 4K r\nhost 0 40000000 2M 2M rw\n' > map
printf 'r 1abc\nw 1abc\n' | "$PROGRAM" map --each > out
diff - out <<END
r 0x1abc -> 0x40005abc (7 reads)
w 0x1abc -> guest fault: not allowed (1 read)
END

# A list whose reader has had enough ends quietly.
yes 'r 1abc' | head -n 100000 > long
{ "$PROGRAM" map long --each 2> errors || echo $? > code; } | head -n 1 > /dev/null
test "$(cat code)" = 141
test ! -s errors
