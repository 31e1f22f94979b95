#!/bin/sh
# Replaces sparse, linked and open files on a real disk. Checks what each needs, frees and keeps.
set -eu
. "$(dirname "$0")/helpers.sh"
need_4k_blocks
mkdir new disk

# A sparse original frees only its real blocks, and a sparse new version needs only those.
fill disk/sparse 8K; truncate -s 100M disk/sparse
fill new/sparse 4K; truncate -s 200M new/sparse; printf end >> new/sparse
fill disk/linked 64K; ln disk/linked backup; fill new/linked 1
sync disk/sparse

"$PROGRAM" plan new disk > out
expect_line 'replace sparse (needs 8.0 KiB, frees 8.0 KiB)'
expect_line 'replace linked (needs 4.0 KiB, frees 0 B)'

# A replacement keeps the original's mode and the source's holes, and spares the other link.
chmod 4550 disk/sparse
cp backup backup.before
"$PROGRAM" apply new disk > out
expect_line '2 replaced, 0 already new, 0 left'
diff -r new disk
cmp backup backup.before
[ "$(stat -c '%a %b' disk/sparse)" = '4550 16' ] || fail "got $(stat -c '%a %b' disk/sparse)"

# It keeps all of the original's attributes, of each kind that this disk and this user can have.
attributes() {
  python3 -c 'import os, sys; f = sys.argv[1]
print(sorted((name, os.getxattr(f, name)) for name in os.listxattr(f)))' "$1"
}
python3 - <<'PYTHON'
import contextlib, os, struct
acl = [(1, 6, -1), (2, 4, os.getuid()), (4, 4, -1), (16, 4, -1), (32, 4, -1)]
for name, value in {
    "user.tag": b"kept",
    "trusted.tag": b"kept",
    "security.tag": b"kept",
    "security.capability": struct.pack("<5I", 0x02000001, 1 << 10, 0, 0, 0),  # net_bind_service
    "system.posix_acl_access": b"\2\0\0\0" + b"".join(struct.pack("<HHi", *row) for row in acl),
}.items():
    with contextlib.suppress(OSError):
        os.setxattr("disk/linked", name, value)
PYTHON
before=$(attributes disk/linked)
fill new/linked 2
"$PROGRAM" apply new disk > out
[ "$(attributes disk/linked)" = "$before" ] || fail "got $(attributes disk/linked), not $before"

# A symbolic link isn't replaced or followed.
ln -s ../backup disk/link; fill new/link 1
if "$PROGRAM" apply new disk > out; then fail 'a link was replaced'; fi
expect_line "failed: link (disk/link: it's a symbolic link, which isn't followed)"
cmp backup backup.before
rm disk/link new/link

# A file that's open for writing won't give its space back.
fill disk/log 64K; fill new/log 1
"$PROGRAM" plan new disk > out 3>> disk/log
expect_line 'replace log (needs 4.0 KiB, frees 0 B)'
