#!/bin/sh
# Runs 600 files that all grow, with many orderings and too little room. Nearly every one needs a
# spend, and no search can finish. The run mustn't cost a full search for each file.
set -eu

python3 - <<'PYTHON'
import os, random, subprocess
random.seed(9)
os.mkdir("new")
os.mkdir("disk")
with open("order", "w") as order:
    for i in range(600):
        blocks = random.randrange(1, 8)
        for top, size in ("disk", blocks), ("new", blocks + random.randrange(1, 8)):
            with open(f"{top}/{i}", "wb") as file:
                file.write(os.urandom(size * 4096))
        if i % 2:
            print(f"{random.randrange(i)} -> {i}", file=order)
subprocess.run([os.environ["PROGRAM"], "reserve", "ballast", "7M"], check=True)

# Processor time, which a busy disk doesn't affect.
def seconds(command):
    options = "new disk --order order --reserve ballast --room 0".split()
    before = os.times().children_user
    run = subprocess.run([os.environ["PROGRAM"], command, *options], capture_output=True, text=True)
    assert run.returncode == 4 and "cut short" in run.stdout and "stopped" not in run.stdout, run
    return os.times().children_user - before

one_search, whole_run = seconds("plan"), seconds("apply")
assert whole_run < 200 * one_search, f"plan took {one_search:.2f} s, and apply {whole_run:.2f} s"
PYTHON
