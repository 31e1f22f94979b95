#!/bin/sh
# Stops a run partway, and changes a source in ways that keep its size and time. The file must fail,
# whether it's to be replaced or created, and the next run must pick it up.
set -eu
. "$(dirname "$0")/helpers.sh"
need_strace

python3 - <<'PYTHON'
import mmap, os, re, shutil, signal, subprocess, tempfile, time
size = 4 << 20
def write(path, data):
    with open(path, "wb") as file:
        file.write(data)
    os.utime(path, (0, 0))
def read(path):
    return open(path, "rb").read() if os.path.exists(path) else None
def command(verb):
    return [os.environ["PROGRAM"], verb, new, "disk", "--create"]
def set_up(original):
    for top in new, "disk":
        shutil.rmtree(top, ignore_errors=True)
        os.mkdir(top)
        write(f"{top}/0", b"the same, and compared first")
    write(f"{new}/a", b"A" * size)
    write(v2, b"B" * size)
    if original:
        write("disk/a", original)
    time.sleep(0.02)  # Some kernels' file times only change every few milliseconds.
def apply_with(meddle, at):
    write("trace", b"")
    tracer = ["strace", "-f", "-o", "trace", "-e", f"inject={at}:signal=STOP"]
    run = subprocess.Popen(tracer + command("apply"), stdout=subprocess.PIPE, text=True)
    while not (stop := re.search(rb"(\d+) +--- stopped by SIGSTOP", read("trace"))):
        assert run.poll() is None, "the run wasn't stopped"
        time.sleep(0.01)
    try:
        meddle()
    finally:
        os.kill(int(stop[1]), signal.SIGCONT)
    return run.communicate()[0], run.returncode
def expect_failure(output, code, original, case):
    assert code == 1 and "failed: a (" in output and read("disk/a") == original, (case, output)
def expect_next_run_does_it():
    subprocess.run(command("apply"), check=True, capture_output=True)
    assert read("disk/a") == read(f"{new}/a") and sorted(os.listdir("disk")) == ["0", "a"]

def overwrite():
    subprocess.run(["cp", "-p", v2, f"{new}/a"], check=True)
def swap():
    os.rename(v2, f"{new}/a")
def swap_folder():
    shutil.rmtree(f"{new}.old", ignore_errors=True)
    os.rename(new, f"{new}.old")
    shutil.copytree(f"{new}.old", new)
    swap()
# On tmpfs this changes none of the file's times, since each page is read before it's written.
def map_briefly():
    with open(f"{new}/a", "r+b") as file, mmap.mmap(file.fileno(), 0) as pages:
        pages[0], pages[-1] = pages[0] + 1, pages[-1] + 1

copying, comparing = "pwrite64:when=2", "preadv2:when=1"
for place in ["."] + (["/dev/shm"] if os.access("/dev/shm", os.W_OK) else []):
    with tempfile.TemporaryDirectory(dir=place) as folder:
        new, v2 = f"{folder}/new", f"{folder}/v2"
        for original in b"old", None:
            cases = [(meddle, at) for meddle in (overwrite, swap, swap_folder) for at in (copying, comparing)]
            for meddle, at in cases + [(map_briefly, copying)]:
                set_up(original)
                expect_failure(*apply_with(meddle, at), original, (place, meddle.__name__, at))
                expect_next_run_does_it()

            # A stalled upload, and a program that keeps the file mapped.
            for is_mapped in False, True:
                set_up(original)
                writer = open(f"{new}/a", "r+b")
                if is_mapped:
                    with writer:
                        writer = mmap.mmap(writer.fileno(), 0)
                with writer:
                    for verb in "plan", "apply":
                        run = subprocess.run(command(verb), capture_output=True, text=True)
                        expect_failure(run.stdout, run.returncode, original, (place, verb, is_mapped))
                expect_next_run_does_it()
PYTHON
