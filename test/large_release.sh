#!/bin/sh
# Runs a release that renames hundreds of files into new folders, with no room. Each old name has to
# outlast its successor, and a few old dumps are all that make a start possible.
set -eu

python3 - <<'PYTHON'
import os, random
random.seed(1)
def fill(path, size):
    os.makedirs(os.path.dirname(path), exist_ok=True)
    with open(path, "wb") as file:
        file.write(os.urandom(size))
with open("order", "w") as order, open("gone", "w") as gone:
    for i in range(300):
        size = random.randrange(1, 60_000)
        fill(f"new/v2/{i % 7}/{i}", size)
        fill(f"disk/v1/{i}", size)
        print(f"v2/{i % 7}/{i} -> v1/{i}", file=order)
        print(f"v1/{i}", file=gone)
    for i in range(3):
        fill(f"disk/dumps/{i}", 40_000)
        print(f"dumps/{i}", file=gone)
PYTHON
"$PROGRAM" reserve ballast 10M > out

"$PROGRAM" apply new disk --create --remove gone --order order --reserve ballast --room 0 > out
grep -qx '0 replaced, 300 created, 303 removed, 0 already done, 0 left' out
if grep -q spending out; then echo 'the reserve was spent'; exit 1; fi
rmdir disk/v1 disk/dumps
diff -r new disk

# Every ordering held.
awk 'NR == FNR { turn[$2] = FNR; next } turn[$1] >= turn[$3] { exit 1 }' out order
