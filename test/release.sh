#!/bin/sh
# Applies a release on a real disk, with a umask that would hide everything. It's killed at each
# system call that changes the disk, and each is made to fail. Files must stay whole and in order,
# and the next run must end with just what an undisturbed one does.
set -eu
. "$(dirname "$0")/helpers.sh"
need_strace

listing() { (cd "$1" && find . -mindepth 1 -printf '%p %y %m %U:%G\n' | sort); }

mkdir -p new/lib/auth old/logs
for name in new/lib/auth/v2 new/app old/app old/v1 old/logs/dump old/unlisted; do
  head -c 64K /dev/urandom > $name
done
if [ "$(id -u)" = 0 ]; then chown -R 8:9 new/lib; fi
chmod 1777 new/lib; chmod 2755 new/lib/auth; chmod 6751 new/lib/auth/v2
printf 'v1\nlogs/dump\n' > gone
echo 'logs/dump -> lib/auth/v2 -> app -> v1' > order

cp -a old wanted; cp -a new/. wanted; rm wanted/v1 wanted/logs/dump
chmod -R ug-s wanted/lib

# The room is ample. It's only given so that no run waits for space that other programs have taken.
options='--create --remove gone --order order --reserve ballast --room 10M'
apply() {
  (umask 077; "$@" "$PROGRAM" apply new disk $options)
}

try_fault() {
  rm -rf disk ballast; cp -a old disk; fallocate -l 1M ballast
  apply strace -f -o trace -e "inject=$fault" > out 2>&1 || true

  steps=
  if [ -e disk/logs/dump ]; then steps=${steps}o; else steps=${steps}n; fi
  for name in lib/auth/v2 app; do
    if cmp -s new/$name disk/$name; then
      steps=${steps}n
    elif cmp -s old/$name disk/$name || { [ ! -e old/$name ] && [ ! -e disk/$name ]; }; then
      steps=${steps}o
    else
      fail "$name is neither old nor new"
    fi
  done
  if [ -e disk/v1 ]; then steps=${steps}o; else steps=${steps}n; fi
  case $steps in *on*) fail "the steps are out of order: $steps" ;; esac

  apply > out || fail 'the next run failed'
  diff -r wanted disk || fail 'the next run left differences'
  [ "$(listing disk)" = "$(listing wanted)" ] || fail "got $(listing disk)"
}

try_each_fault 'unlinkat mkdirat fchmod fallocate pwrite64 fsync renameat2' \
  'signal=KILL error=ENOSPC error=EIO'

# The block that a killed run's hidden folder holds is room for the next run.
rm -rf disk; cp -a old disk
fault=renameat2:signal=KILL
apply strace -f -o trace -e "inject=$fault" > out 2>&1 || true
held=$(($(stat -c %b disk/.lib.folder.saving~) / 2))
"$PROGRAM" plan new disk --create --room 0 > out || true
grep -qE "^free: $held(.0 KiB| B)" out || fail "the hidden folder's $held KiB weren't counted"

# The list may come from a pipe.
echo v1 | "$PROGRAM" apply new disk --create --remove /dev/stdin > out || fail 'the pipe was refused'
[ ! -e disk/v1 ] || fail 'v1 is still there'
