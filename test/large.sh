#!/bin/sh
# Runs a batch far larger than the dozens of files that the program is meant for, with no room.
set -eu

python3 - <<'PYTHON'
import os, random
random.seed(1)
with open("order", "w") as order:
    for i in range(500):
        for top in ("new", "disk"):
            os.makedirs(f"{top}/{i % 7}", exist_ok=True)
            with open(f"{top}/{i % 7}/{i}", "wb") as file:
                file.write(os.urandom(random.randrange(1, 60_000)))
        if i > 0 and i % 3 == 0:
            first = random.randrange(i)
            print(f"{first % 7}/{first} -> {i % 7}/{i}", file=order)
PYTHON
head -c 70M /dev/urandom > new/large
head -c 80M /dev/zero > disk/large
"$PROGRAM" reserve ballast 100M > out

"$PROGRAM" plan new disk --order order --reserve ballast --room 0 > out
grep -qx '501 to replace, 0 already new, 0 left' out
"$PROGRAM" apply new disk --order order --reserve ballast --room 0 > out
grep -qx 'reserve: whole at 100.0 MiB' out
diff -r new disk

# Every ordering held.
awk 'NR == FNR { if ($1 == "replaced") turn[$2] = FNR; next } turn[$1] >= turn[$3] { exit 1 }' out order
