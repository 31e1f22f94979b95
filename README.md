# noroom

noroom replaces a batch of files on a Linux disk that's nearly full. It writes each new version beside its original and renames it into place, in an order that lets the early files make room for the later ones. If no order fits, it shrinks an emergency reserve file by just what's missing, and rebuilds it afterward. It reports whatever still won't fit. It can also create new files and remove obsolete ones.

## Replacing a batch

Build the program with `stet release -o out/noroom`, and put out/ on your PATH. Then try this drill in an empty folder. It makes four files with their new versions and a reserve of 1 MiB, and pretends that only 32 KiB is free.

    mkdir new disk
    head -c 300K /dev/urandom > disk/cache; head -c 20K  /dev/urandom > new/cache
    head -c 500K /dev/urandom > disk/app;   head -c 520K /dev/urandom > new/app
    head -c 4K   /dev/urandom > disk/conf;  head -c 4K   /dev/urandom > new/conf
    head -c 9M   /dev/urandom > disk/index; head -c 8M   /dev/urandom > new/index
    echo 'app -> conf' > order
    noroom reserve spare 1M
    noroom apply new disk --order order --reserve spare --room 32K

The last command prints:

    replaced cache (needs 20.0 KiB, frees 300.0 KiB)
    spending 208.0 KiB of the reserve
    replaced app (needs 520.0 KiB, frees 500.0 KiB)
    replaced conf (needs 4.0 KiB, frees 4.0 KiB)
    reserve: whole at 1.0 MiB
    won't fit: index (needs 8.0 MiB, 6.7 MiB short)
    3 replaced, 0 already new, 1 left

There are three commands.

- `noroom apply SOURCE TARGET` has each file below SOURCE replace the one with the same name below TARGET. The new version keeps the original's mode, owner, group and attributes, though users other than root go without what they may not set. After a kill, or once you've found more room, run the same command again. In a real outage, keep SOURCE on another disk, such as /dev/shm.
- `noroom plan SOURCE TARGET` shows what `apply` would do, and changes nothing.
- `noroom reserve FILE SIZE` makes a reserve, which is best done in good times. Without SIZE, it pays back what the reserve is owed.

| Exit code | Meaning |
|-|-|
| 0 | Every file is done or skipped, and the reserve is whole. |
| 1 | Some files are left. |
| 2 | The command was refused, or failed before it changed or spent anything. |
| 3 | Every file is done or skipped, but reserve is owed. |
| 4 | Some files are left, and reserve is owed. |

## Options

`plan` and `apply` take the same options. Only `--skip` and `--create` may be given more than once, and repeating any other refuses the command.

- `--order FILE` names a file of required orderings. Each line is a chain, as in `schema.sql -> etc/app.conf -> VERSION`, and a line that starts with `#` is a comment.
- `--reserve FILE` names the reserve. Any file of zeros will do, such as one from `fallocate`.
- `--room SIZE` starts with no more than this much free, for a drill or under a quota. It only ever lowers the room, and isn't remembered, so after a kill, give the room that there is by then.
- `--create` also creates each file that TARGET lacks, and any folders that it needs.
- `--remove FILE` names a list of obsolete files below TARGET, one on each line, with comments as in the orderings. Folders that are emptied stay.
- `--skip NAME` leaves a file as it is for this run, along with whatever its name leads to through symbolic links. NAME has to be below SOURCE or in the list. A skipped file takes no room, frees none and doesn't count as left. A file that must follow it is held back, and one that would change what it leads to fails, so skip those too if you want to exit with 0.

This release renames a library, and an old dump makes the room. Try it in another empty folder.

    mkdir -p new/lib disk/lib
    head -c 500K /dev/urandom > disk/app;       head -c 520K /dev/urandom > new/app
    head -c 300K /dev/urandom > disk/lib/v1.so; head -c 320K /dev/urandom > new/lib/v2.so
    head -c 900K /dev/urandom > disk/core.dump
    printf 'lib/v1.so\ncore.dump\n' > obsolete
    echo 'lib/v2.so -> app -> lib/v1.so' > order
    noroom apply new disk --create --remove obsolete --order order --room 0

The last command prints:

    removed core.dump (frees 900.0 KiB)
    created lib/v2.so (needs 320.0 KiB)
    replaced app (needs 520.0 KiB, frees 500.0 KiB)
    removed lib/v1.so (frees 300.0 KiB)
    1 replaced, 1 created, 2 removed, 0 already done, 0 left

**Only an ordering keeps an obsolete file until its successor is in place.** A removal goes as soon as the orderings allow, and can't be undone. Without that `order`, lib/v1.so would go first, even if lib/v2.so then failed or didn't fit.

NOTES.md has the finer rules.

## Limits

**Files and orderings**
- A change to an original during its copy is lost without a word, so a `chmod` or `chown` is undone, and a file that's moved into its place is overwritten.
- If the batch replaces its own orderings file, the next run goes by the new one, and may do a file that the old one held back.
- Nothing is synced for a listed file whose folder is gone too, so with `d/e/f/o -> a` and only `d` there, a power cut could bring `d/e/f/o` back after `a` is replaced.
- With `--reserve` or `--remove`, a disk error in looking up one file refuses the whole batch, even if that file is skipped.
- In a sticky folder that all can write, such as /var/tmp, even root can't replace another user's file or one with a second hard link, though `plan` promises to.

**Room**
- A copy's need leaves out the blocks that ext4 uses for its attributes and its map, so `plan` may promise too much, and a run may overdraw `--room` or leave a batch unfinished that would fit.
- Each missing folder adds a block to the need of every file below it, so `plan` may overstate.
- Hidden copies of one file can pile up, as in an append-only folder or after overlapping runs, and then some are never removed or reported, though `plan` counts them as free.
- A killed run's hidden copy is neither removed nor reported once its file has left the batch.
- An unlabeled reserve that holds nothing, such as one from `truncate`, is reported as whole at 0 B.
- Under a quota, a file that the disk keeps refusing may take more of the reserve than it needed, which `plan` can't foresee.
- From about three dozen files with orderings, the search for the best order may be cut short, and the program says so.
- Thousands of files that each need some reserve take minutes, because `apply` plans again before each spend.

**Sources that change**

A file fails and stays old if its source changes before its copy is whole, or is open for writing. These cases can still go unnoticed:
- A source that's unfinished but closed, as when an upload has died, looks whole and goes in. So does a change in the instant before the run first looks.
- Linux only reports a writer to root and the file's owner, and only on a local disk. Otherwise one that stalls for the whole run is missed.
- A write may not move the change time, if it goes through a mapping on tmpfs, comes over NFS or follows another within a clock tick. It's then missed if the copying hasn't yet read that part, or if it's undone before the source is read again.
- A rewrite with the same bytes and time is missed if the source is a hard link to a file that the run replaces or removes.
- A change after the copying has ended, or after the file was found to be new already, waits for the next run.

## What's proved and what's tested

The proofs assume that the disk does as it's told, and that nothing changes a file while it's read. They rely on jobs that are only tested: reading the command line and the lists, finding the files, recognizing one under another name, and measuring the room and the reserve.

**These are proved.**
- `plan` changes nothing.
- Apart from its hidden copies, the program only writes into or truncates the reserve. Creating a file never overwrites one, unless the disk has neither hard links nor a rename that refuses to.
- A copy gets its name only after it was written with no failure, and its source still had the same checksum. For root, it has also been seen to have the owner and group that were chosen for it.
- A replacement gets its original's set-ID bits only if it has the same owner and group. A created file or folder is given a mode without them.
- A file is changed only once every file that must come before it has been changed, or taken to be new or gone already, and the disk has been asked to sync that. The limits above name the case in which that syncs nothing.
- A name that you skip is never replaced, created or removed. Sparing what it leads to is only tested.
- A plan counts a file with another hard link as freeing nothing, and no file as freeing more than its real blocks.
- The reserve is spent only when the plan's next file lacks room and no removal is free to go first, or when the disk keeps refusing a file. Its label, which remembers the debt, is synced before it's shrunk.
- A run that may have spent anything ends by trying to pay the reserve back, unless it's killed or panics in its last steps.
- `apply` exits with 0 only if every file counts as done or skipped, and it finds nothing owed.

**These are checked on every call,** and a failure would stop the run. Each plan keeps its orderings, has room for each copy as measured, and stays within the reserve. Each name that's about to be removed is in your list.

**The rest is only tested,** including these.
- Each copy has the right bytes, name, mode and attributes, a changed source is noticed, and the report's lines are right.
- A run does as many files as a model that tries every order, with as little reserve. The exceptions are a search that's cut short, a refused copy, a spend that falls short, a lack of inodes, a missing folder that files share, and the ext4 blocks that a need leaves out.
- After a kill, a power cut or a disk error, each file is wholly old or new, the orderings hold, a debt is remembered and the next run finishes, within the limits above.
- A run plans again when freed space doesn't appear or the disk refuses a copy.

The tests in src/scenes/ run the program on a simulated machine, and the scripts in test/ run it on a real disk. Full disks, quotas, a lack of inodes and other users are only simulated, or imitated with `--room` and injected errors.
