#!/bin/sh
# Skips thousands of files of all three kinds on a real disk, some with awkward names. None may be
# touched, and a later run without the option has to do them all.
set -eu

python3 - <<'PYTHON'
import os, subprocess
def fill(path, text):
    os.makedirs(os.path.dirname(path), exist_ok=True)
    with open(path, "w") as file:
        file.write(text)
def apply(*options):
    command = [os.environ["PROGRAM"], "apply", "new", "disk", "--create", "--remove", "gone"]
    output = subprocess.run([*command, "--room", "1G", *options], stdout=subprocess.PIPE, check=True)
    return output.stdout.splitlines()
def state(name):
    file = os.stat(f"disk/{name}")
    return file.st_ino, file.st_mode, file.st_mtime_ns, file.st_ctime_ns

replaced = [f"etc/{i}" for i in range(300)] + ["-dash", " spaces ", "a,b", os.fsdecode(b"caf\xe9")]
created = [f"lib/{i}" for i in range(300)]
removed = [f"dumps/{i}" for i in range(2000)]
for name in replaced + created + ["app", "spaces"]:
    fill(f"new/{name}", "new")
for name in replaced + removed + ["app", "spaces"]:
    fill(f"disk/{name}", "old")
fill("./gone", "\n".join(removed))

before = [state(name) for name in replaced + removed]
lines = apply(*(word for name in replaced + created + removed for word in ["--skip", f"./{name}"]))
assert lines[-1] == b"2 replaced, 0 created, 0 removed, 0 already done, 2604 skipped, 0 left", lines
assert sum(line.startswith(b"skipped: ") for line in lines) == 2604
assert [state(name) for name in replaced + removed] == before and not os.path.exists("disk/lib")

lines = apply()
assert lines[-1] == b"304 replaced, 300 created, 2000 removed, 2 already done, 0 left", lines
PYTHON

rmdir disk/dumps
diff -r new disk

# A skipped link is followed out of TARGET and back, and one that stays outside holds nothing up.
rm -r new disk; mkdir new disk disk/dumps outside
echo dump > disk/dumps/core; echo old > disk/old; ln disk/dumps/core disk/twin
ln -s disk alias; ln -s ../alias/dumps outside/back; ln -s "$PWD/outside/back" disk/crash
ln -s ../outside disk/away
printf '%s\n' away crash/core dumps/core old twin > gone
"$PROGRAM" apply new alias --remove gone --skip crash/core --skip away > out 2>&1 && exit 1
sed -i 's/frees [1-9].*B/frees some/' out
diff - out <<'OUTPUT'
removed old (frees some)
removed twin (frees 0 B)
skipped: away
skipped: crash/core
failed: dumps/core (that would change crash/core, which is skipped)
0 replaced, 0 created, 2 removed, 0 already done, 2 skipped, 1 left
OUTPUT
[ "$(cat disk/crash/core)" = dump ]
