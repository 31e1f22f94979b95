#!/bin/sh
# Tries the built program, $PROGRAM, on a real disk. It runs in an empty folder.
set -eu

fail() { echo "$1"; cat out; exit 1; }
expect_line() { grep -qxF -- "$1" out || fail "expected the line '$1' in:"; }
fill() { head -c "$2" /dev/urandom > "$1"; }

mkdir new disk
if [ "$(stat -c %o disk)" != 4096 ]; then
  echo "this disk's blocks aren't of 4 KiB" > "$SKIP_FILE"
  exit 0
fi

# A sparse original frees only its real blocks, and a sparse new version needs only those.
fill disk/sparse 8K; truncate -s 100M disk/sparse
fill new/sparse 4K; truncate -s 200M new/sparse; printf end >> new/sparse
fill disk/linked 64K; ln disk/linked backup; fill new/linked 1
sync disk/sparse

"$PROGRAM" plan new disk > out
expect_line 'replace sparse (needs 8.0 KiB, frees 8.0 KiB)'
expect_line 'replace linked (needs 4.0 KiB, frees 0 B)'

# A replacement keeps the original's mode and the source's holes, and spares the other link.
chmod 4550 disk/sparse
cp backup backup.before
"$PROGRAM" apply new disk > out
expect_line '2 replaced, 0 already new, 0 left'
diff -r new disk
cmp backup backup.before
[ "$(stat -c '%a %b' disk/sparse)" = '4550 16' ] || fail "got $(stat -c '%a %b' disk/sparse)"

# It keeps all of the original's attributes, of each kind that this disk and this user can have.
attributes() {
  python3 -c 'import os, sys; f = sys.argv[1]
print(sorted((name, os.getxattr(f, name)) for name in os.listxattr(f)))' "$1"
}
python3 - <<'PYTHON'
import contextlib, os, struct
acl = [(1, 6, -1), (2, 4, os.getuid()), (4, 4, -1), (16, 4, -1), (32, 4, -1)]
for name, value in {
    "user.tag": b"kept",
    "trusted.tag": b"kept",
    "security.tag": b"kept",
    "security.capability": struct.pack("<5I", 0x02000001, 1 << 10, 0, 0, 0),  # net_bind_service
    "system.posix_acl_access": b"\2\0\0\0" + b"".join(struct.pack("<HHi", *row) for row in acl),
}.items():
    with contextlib.suppress(OSError):
        os.setxattr("disk/linked", name, value)
PYTHON
before=$(attributes disk/linked)
fill new/linked 2
"$PROGRAM" apply new disk > out
[ "$(attributes disk/linked)" = "$before" ] || fail "got $(attributes disk/linked), not $before"

# A symbolic link isn't replaced or followed.
ln -s ../backup disk/link; fill new/link 1
if "$PROGRAM" apply new disk > out; then fail 'a link was replaced'; fi
expect_line "failed: link (disk/link: it's a symbolic link, which isn't followed)"
cmp backup backup.before
rm disk/link new/link

# A file that's open for writing won't give its space back.
fill disk/log 64K; fill new/log 1
"$PROGRAM" plan new disk > out 3>> disk/log
expect_line 'replace log (needs 4.0 KiB, frees 0 B)'

# A real reserve gives up real blocks, and keeps count of them.
rm -r new disk; mkdir new disk
fill disk/a 40K; fill new/a 64K; fallocate -l 1M ballast
code=0; "$PROGRAM" apply new disk --reserve ballast --room 4K > out || code=$?
[ $code = 3 ] || fail "the exit code was $code"
expect_line 'spending 60.0 KiB of the reserve'
expect_line 'reserve: 20.0 KiB of 1.0 MiB is owed'
[ "$(stat -c %s ballast)" = $((1004 * 1024)) ] || fail "the reserve has $(stat -c %s ballast) bytes"
"$PROGRAM" reserve ballast > out
[ "$(stat -c %b ballast)" -ge 2048 ] || fail "the reserve has $(stat -c %b ballast) blocks"

# A reserve's holes are no use, so only its real blocks count.
fill new/a 128K; fill new/b 4M; fill disk/b 4M
fallocate -l 132K holey; truncate -s 50M holey
if "$PROGRAM" apply new disk --reserve holey --room 0 > out; then fail 'holes were spent'; fi
expect_line 'spending 128.0 KiB of the reserve'
expect_line "won't fit: b (needs 4.0 MiB, 3.9 MiB short)"
expect_line 'reserve: 64.0 KiB of 132.0 KiB is owed'

# A rebuild fills the holes in a reserve.
"$PROGRAM" reserve gappy 64K > out
truncate -s 4K gappy; truncate -s 64K gappy
"$PROGRAM" reserve gappy > out || fail 'the holes are still owed'
[ "$(stat -c '%s %b' gappy)" = '65536 128' ] || fail "got $(stat -c '%s %b' gappy)"
