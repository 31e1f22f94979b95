#!/bin/sh
# Spends and rebuilds reserves on a real disk, including ones with holes.
set -eu
. "$(dirname "$0")/helpers.sh"
need_4k_blocks
mkdir new disk

# A real reserve gives up real blocks, and keeps count of them.
fill disk/a 40K; fill new/a 64K; fallocate -l 1M ballast
code=0; "$PROGRAM" apply new disk --reserve ballast --room 4K > out || code=$?
[ $code = 3 ] || fail "the exit code was $code"
expect_line 'spending 60.0 KiB of the reserve'
expect_line 'reserve: 20.0 KiB of 1.0 MiB is owed'
[ "$(stat -c %s ballast)" = $((1004 * 1024)) ] || fail "the reserve has $(stat -c %s ballast) bytes"
"$PROGRAM" reserve ballast > out
[ "$(stat -c %b ballast)" -ge 2048 ] || fail "the reserve has $(stat -c %b ballast) blocks"

# A reserve's holes are no use, so only its real blocks count.
fill new/a 128K; fill new/b 4M; fill disk/b 4M
fallocate -l 132K holey; truncate -s 50M holey
if "$PROGRAM" apply new disk --reserve holey --room 0 > out; then fail 'holes were spent'; fi
expect_line 'spending 128.0 KiB of the reserve'
expect_line "won't fit: b (needs 4.0 MiB, 3.9 MiB short)"
expect_line 'reserve: 64.0 KiB of 132.0 KiB is owed'

# A rebuild fills the holes in a reserve.
"$PROGRAM" reserve gappy 64K > out
truncate -s 4K gappy; truncate -s 64K gappy
"$PROGRAM" reserve gappy > out || fail 'the holes are still owed'
[ "$(stat -c '%s %b' gappy)" = '65536 128' ] || fail "got $(stat -c '%s %b' gappy)"
