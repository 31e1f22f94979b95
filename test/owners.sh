#!/bin/sh
# Has a real disk refuse a copy's owner, group and attributes. No copy that lacks one may go in.
set -eu
. "$(dirname "$0")/helpers.sh"
need_strace
[ "$(id -u)" = 0 ] || skip "this needs root"

python3 - <<'PYTHON'
import os, shutil, struct, subprocess, sys
def acl(users):
    rows = [(1, 6, -1), *((2, 4, 2000 + i) for i in range(users)), (4, 4, -1), (16, 4, -1), (32, 4, -1)]
    return b"\2\0\0\0" + b"".join(struct.pack("<HHi", *row) for row in rows)
def kept(path):
    file = os.stat(path)
    attributes = {name: os.getxattr(path, name) for name in os.listxattr(path)}
    return file.st_uid, file.st_gid, file.st_mode, attributes
def set_up(mode, attributes={}, default_acl=None):
    for top, text in ("new", "new"), ("disk", "old"):
        shutil.rmtree(top, ignore_errors=True)
        os.mkdir(top)
        with open(f"{top}/key", "w") as file:
            file.write(text)
    os.chown("disk/key", 1000, 1001)
    os.chmod("disk/key", mode)
    for name, value in attributes.items():
        os.setxattr("disk/key", name, value)
    if default_acl:
        os.setxattr("disk", "system.posix_acl_default", default_acl)
# Returns what the run printed, having checked that the file lost nothing and the exit code is true.
def apply(fault=None, *options):
    before = kept("disk/key")
    tracer = ["strace", "-f", "-o", "trace", "-e", f"inject={fault}"] if fault else []
    command = [*tracer, os.environ["PROGRAM"], "apply", "new", "disk", *options]
    run = subprocess.run(command, capture_output=True, text=True)
    assert kept("disk/key") == before, (fault, before, kept("disk/key"), run)
    assert (open("disk/key").read(), run.returncode) in [("new", 0), ("old", 1)], (fault, run)
    assert os.listdir("disk") == ["key"], (fault, run)
    return run.stdout

try:
    set_up(0o644, {"user.sig": b"x" * 3990}, default_acl=acl(12))
except OSError:
    with open(os.environ["SKIP_FILE"], "w") as file:
        sys.exit(not file.write("this disk can't hold the attributes and ACLs"))

# On ext4, the ACL that a new file gets from its folder leaves no room for this attribute.
assert "replaced key" in apply()

# A refused owner fails the file at once, even if it's for lack of room.
subprocess.run([os.environ["PROGRAM"], "reserve", "spare", "2M"], check=True, capture_output=True)
set_up(0o600)
output = apply("fchown:error=EDQUOT", "--reserve", "spare")
assert "failed: key" in output and "no room for" not in output and "spending" not in output, output

# No room for an attribute or an ACL gets each margin, and then the reserve.
for attributes in {"user.sig": b"x"}, {"system.posix_acl_access": acl(1)}:
    set_up(0o644, attributes)
    output = apply("fsetxattr:error=ENOSPC", "--reserve", "spare")
    assert output.count("no room for key") == 6 and "failed: key" in output, output
    output = apply("fsetxattr:error=EDQUOT:when=1..5", "--reserve", "spare")
    assert "spending 1.0 MiB of the reserve\nreplaced key" in output, output

# Whichever of these calls fails or does nothing, once or from then on, nothing is lost or gained.
everything = {
    "user.sig": b"x",
    "trusted.tag": b"y",
    "security.tag": b"z",
    "security.capability": struct.pack("<5I", 0x02000001, 1 << 10, 0, 0, 0),
    "system.posix_acl_access": acl(1),
}
faults = [f"{call}:error=EIO" for call in ["fchown", "fchmod", "flistxattr", "fgetxattr", "fsetxattr"]]
faults += [f"{call}:error={error}" for call in ["fchown", "fsetxattr"] for error in ["ENOSPC", "EPERM"]]
faults += ["fchown:retval=0"]
for mode, attributes, default_acl in [
    (0o6755, {}, acl(2)),
    (0o444, everything, None),
    (0o644, {b"user.caf\xe9": b"x"}, None),
]:
    set_up(mode, attributes, default_acl)
    assert "replaced key" in apply()
    for fault in faults:
        for count in range(1, 100):
            for later in "", "+":
                set_up(mode, attributes, default_acl)
                apply(f"{fault}:when={count}{later}")
            if "INJECTED" not in open("trace").read():
                break
PYTHON
