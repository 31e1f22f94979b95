#!/bin/sh
# Kills the built program at each system call that changes the disk, and makes each of those calls
# fail for lack of space. Every file must stay whole and in order, and the next run must finish.
set -eu
. "$(dirname "$0")/helpers.sh"
need_strace

is_new() { cmp -s "new/$1" "disk/$1"; }

mkdir -p new/etc old/etc
for name in etc/first second third; do
  head -c 64K /dev/urandom > "new/$name"
  head -c 64K /dev/urandom > "old/$name"
done
echo 'third -> second -> etc/first' > order

try_fault() {
  rm -rf disk ballast; cp -r old disk; fallocate -l 1M ballast
  strace -f -o trace -e "inject=$fault" \
    "$PROGRAM" apply new disk --order order --reserve ballast --room 0 > out 2>&1 || true

  for name in etc/first second third; do
    is_new $name || cmp -s "old/$name" "disk/$name" || fail "$name is neither old nor new"
  done
  if is_new second && ! is_new third; then fail 'second went before third'; fi
  if is_new etc/first && ! is_new second; then fail 'etc/first went before second'; fi

  "$PROGRAM" apply new disk --order order --reserve ballast > out || fail "the next run failed"
  diff -r new disk || fail 'the next run left differences'
  [ "$(stat -c %s ballast)" = 1048576 ] || fail "the reserve wasn't rebuilt"
}

try_each_fault 'fallocate pwrite64 ftruncate fsync renameat' 'signal=KILL error=ENOSPC'

# On a disk that can't allocate, copies are still made, and the reserve is filled around its label.
fault=fallocate:error=EOPNOTSUPP
try_fault
grep -qx '0 replaced, 3 already new, 0 left' out || fail 'the first run left files'
truncate -s 4K ballast; truncate -s 1M ballast
strace -f -o trace -e "inject=$fault" "$PROGRAM" reserve ballast > out || fail 'holes are owed'
grep -aqx 'noroom reserve 0*1048576' ballast || fail 'the label was lost'

# A spend from a reserve that ends in a hole takes two cuts. If the second fails, what the first
# gave up is still rebuilt.
rm -rf disk ballast; cp -r old disk; fallocate -l 1M ballast; truncate -s +4K ballast
fault=ftruncate:error=EIO:when=2
strace -f -o trace -e "inject=$fault" \
  "$PROGRAM" apply new disk --reserve ballast --room 0 > out || true
grep -q 'going on without the reserve' out || fail "the spend didn't fail"
grep -qx 'reserve: whole at 1.0 MiB' out || fail "the reserve wasn't rebuilt"

# Whichever call fails as a run spends, it never says that it owes space which is lying free.
for call in pwrite64 ftruncate fsync; do
  for count in 1 2 3 4; do
    rm -rf disk ballast; cp -r old disk; fallocate -l 1M ballast; truncate -s +12K ballast
    fault=$call:error=EIO:when=$count
    strace -f -o trace -e "inject=$fault" \
      "$PROGRAM" apply new disk --reserve ballast --room 0 > out 2>&1 || true
    grep -qE '^reserve: (whole at 1.0 MiB|some may be owed)' out || fail "the reserve is short"
  done
done

# A real quota's error counts as a refusal, so the sixth try has the reserve.
rm -rf disk ballast; cp -r old disk; cp new/second new/third disk; fallocate -l 2M ballast
fault=fallocate:error=EDQUOT:when=1..5
strace -f -o trace -e "inject=$fault" "$PROGRAM" apply new disk --reserve ballast > out 2>&1 ||
  fail 'the run failed'
grep -qx 'spending 1.1 MiB of the reserve' out || fail "the reserve wasn't spent"

# A copy that couldn't inherit its original's mode at the first try isn't left private.
rm -rf disk; cp -r old disk; chmod 664 disk/second disk/third disk/etc/first
fault=fchmod:error=EIO:when=1
strace -f -o trace -e "inject=$fault" "$PROGRAM" apply new disk > out 2>&1 || fail 'the run failed'
[ -z "$(find disk -type f ! -perm 664)" ] || fail 'a mode was lost'
