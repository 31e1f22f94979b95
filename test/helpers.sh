# What the scripts share. This isn't a test, so it doesn't begin with #!. A script keeps the
# program's output in the file out, and what it's injecting in $fault.

fail() { echo "${fault:+$fault: }$1"; cat out; exit 1; }
expect_line() { grep -qxF -- "$1" out || fail "expected the line '$1' in:"; }
fill() { head -c "$2" /dev/urandom > "$1"; }

skip() { echo "$1" > "$SKIP_FILE"; exit 0; }
need_strace() { strace -o /dev/null true 2> /dev/null || skip "strace can't be run here"; }
need_4k_blocks() { [ "$(stat -c %o .)" = 4096 ] || skip "this disk's blocks aren't of 4 KiB"; }

# Takes a list of system calls and a list of effects. Gives each effect to the first use of each
# call, then to the second, and so on until the program makes no more. The script's `try_fault` has
# to run the program with $fault injected, and leave strace's log in the file trace.
try_each_fault() {
  for call in $1; do
    for effect in $2; do
      count=0
      while :; do
        fault=$call:$effect:when=$((count + 1))
        try_fault
        grep -qE 'killed by SIGKILL|INJECTED' trace || break
        count=$((count + 1))
      done
      [ $count -gt 0 ] || fail 'the program never made that call'
    done
  done
}
