#!/bin/sh
# Runs a batch that's too hard to search in full. apply searches again before each spend, and one of
# those searches finds less than the first did. The run must still do as much as plan showed.
set -eu
. "$(dirname "$0")/helpers.sh"
need_4k_blocks

# In blocks, what each file needs and what it frees.
files='
  59:0 18:0 6:0 45:24 47:0 49:15 33:34 23:0 31:0 31:25 58:0 10:26 57:13 47:57 4:16 5:18 53:0
  7:21 43:24 49:0 12:12 42:35 33:0 2:0 38:19 7:56 15:24 8:12 13:0 32:0 3:0 27:0 42:0 49:35 37:22
  29:0 25:15 18:0 18:0 5:19 49:7 3:38 5:0 47:0 15:6 12:0 16:0 7:0 42:24 11:3 22:30 34:0 48:11
  19:0 52:15 49:23 28:2 40:58 11:25 56:42'
orderings='
  1:29 1:47 2:40 3:50 3:57 3:59 5:10 5:13 6:33 6:51 8:27 9:41 11:33 11:55 12:37 14:44 17:47
  18:43 18:58 23:30 23:54 25:36 29:42 32:35 32:48 32:50 35:46 37:46 40:53 42:53 43:44 45:48
  45:59 46:47 47:56'

mkdir new disk
id=0
for file in $files; do
  head -c $((${file%:*} * 4096)) /dev/urandom > new/f$id
  head -c $((${file#*:} * 4096)) /dev/urandom > disk/f$id
  id=$((id + 1))
done
for pair in $orderings; do echo "f${pair%:*} -> f${pair#*:}"; done > order
"$PROGRAM" reserve ballast 2020K > out

count() {
  "$PROGRAM" "$1" new disk --order order --reserve ballast --room 72K | grep -c '^replace'
}
shown=$(count plan)
replaced=$(count apply)
[ "$replaced" -ge "$shown" ] || { echo "plan showed $shown files, and apply did $replaced"; exit 1; }
