# noroom

Replaces a batch of files on a Linux disk that's nearly full. Each new version is written beside its original, synced, and renamed over it, in an order that lets the early ones make room for the later ones. If no order fits, it shrinks an emergency reserve file by just what's missing, and rebuilds it afterward. Whatever still won't fit is reported. It can also create new files and remove obsolete ones.

    noroom plan  SOURCE TARGET [--create] [--remove FILE] [--skip NAME]... [--order FILE] [--reserve FILE] [--room SIZE]
    noroom apply SOURCE TARGET [--create] [--remove FILE] [--skip NAME]... [--order FILE] [--reserve FILE] [--room SIZE]
    noroom reserve FILE [SIZE]

Each file below SOURCE replaces the one with the same name below TARGET. Keep SOURCE on another disk, such as /dev/shm. `plan` shows what `apply` would do. After a kill, or once you've found more room, run the same `apply` again. Root also uses the blocks that ext4 keeps for root.

- `--create` creates each file below SOURCE whose name is free below TARGET, and any folders that it needs. They get their source's permissions, without set-ID bits, and its owner and group if you're root. Each missing folder adds a block to the need of every file below it, so `plan` may overstate.
- `--remove` names a list of obsolete files below TARGET, one on each line, with names and comments as in the orderings. Only regular files are removed, and emptied folders stay. One that isn't there is already done. The batch is refused if a name is absolute, has `..` in its path, is also below SOURCE, or leads into SOURCE or to the reserve, the orderings or the list.
- `--skip` leaves a file as it is, for this run only, and may be given several times. NAME is a file below SOURCE or one that's listed for removal, and any other name refuses the batch. The file takes no room and frees none. It's reported as `skipped: NAME` and doesn't count as left. One that's new or gone already just counts as that. Whatever the name leads to through symbolic links is spared too, so a file that would change it fails, unless you skip that one as well. The spared file's other hard links are still done. **A file that must follow a skipped one is held back, and does count as left.** To exit with 0, skip that one too.
- `--order` names a file of required orderings, among files of all three kinds. Each line is a chain, as in `schema.sql -> etc/app.conf -> VERSION`, and a line that starts with `#` is a comment.
- `--reserve` names the reserve. Make one in good times with `noroom reserve FILE 1G`, or use any file of zeros, such as one from `fallocate`. `noroom reserve FILE` pays back what it's owed.
- `--room` starts with no more than this much free. It only ever lowers the room, so use it under a quota or for a drill. A run doesn't know what a killed one freed within that room, so after a kill, give the room that there is by then.

Only `--skip` and `--create` may be given more than once. Repeating any other option refuses the command, even with the same value.

Under a quota the disk may refuse a file that seems to fit. If it keeps refusing, `apply` takes it that nothing is free, spends the file's whole need plus up to 256 blocks, and tries once more. That may spend more of the reserve than was needed, and `plan` can't foresee it.

A new version keeps its original's mode, ACL, attributes and group, and for root its owner. If the disk has no room for an attribute, that counts as a refused copy. If it refuses one of these for another reason, or refuses the owner or group at all, the file fails and stays old. Users other than root go without what they may not set.

| Exit code | Meaning |
|-|-|
| 0 | Every file is done or skipped, and the reserve is whole |
| 1 | Some files are left |
| 2 | The command was refused, or failed before it changed or spent anything |
| 3 | Every file is done or skipped, but reserve is owed |
| 4 | Some files are left, and reserve is owed |

## A source that changes

A file fails and stays old if its source is written to or swapped between the start of the run and the end of its copying, whatever its size and modification time say. It also fails if Linux says that its source is open for writing, and `plan` shows that too. The run goes by each source's inode and change time, and reads it again after copying it, to compare a checksum.

These can still go unnoticed:
- **A source that's unfinished but closed,** as when an upload has died or is between two connections. It looks whole, and goes in. So does a change in the instant before the run first looks at SOURCE.
- **A writer that Linux doesn't report.** It only tells root and the file's owner, and only on a local disk. A writer that stalls for the whole run is then missed.
- **A write that doesn't move the change time, to a part that the copying hasn't read yet.** The later version then goes in, as far as it has been written. That takes a write through a mapping, as on tmpfs, by a program that's unreported or has gone by the next check. Or it takes a write within a tick of the disk's clock after the last one, or one from another machine that NFS doesn't show yet. Such a write is also missed if it's undone before the second reading.
- **A rewrite with the same bytes and time,** if the source is a hard link to a file that the run replaces or removes.
- **A change after the copying has ended,** or after the file was found to be new already. The next run picks it up.

## A drill

Build it with `stet release -o out/noroom`, and put out/ on your PATH. Then, in an empty folder:

    mkdir new disk
    head -c 300K /dev/urandom > disk/cache; head -c 20K  /dev/urandom > new/cache
    head -c 500K /dev/urandom > disk/app;   head -c 520K /dev/urandom > new/app
    head -c 4K   /dev/urandom > disk/conf;  head -c 4K   /dev/urandom > new/conf
    head -c 9M   /dev/urandom > disk/index; head -c 8M   /dev/urandom > new/index
    echo 'app -> conf' > order
    noroom reserve spare 1M
    noroom apply new disk --order order --reserve spare --room 32K

The last command prints:

    replaced cache (needs 20.0 KiB, frees 300.0 KiB)
    spending 208.0 KiB of the reserve
    replaced app (needs 520.0 KiB, frees 500.0 KiB)
    replaced conf (needs 4.0 KiB, frees 4.0 KiB)
    reserve: whole at 1.0 MiB
    won't fit: index (needs 8.0 MiB, 6.7 MiB short)
    3 replaced, 0 already new, 1 left

## A release

This one renames a library, and an old dump makes the room. In another empty folder:

    mkdir -p new/lib disk/lib
    head -c 500K /dev/urandom > disk/app;       head -c 520K /dev/urandom > new/app
    head -c 300K /dev/urandom > disk/lib/v1.so; head -c 320K /dev/urandom > new/lib/v2.so
    head -c 900K /dev/urandom > disk/core.dump
    printf 'lib/v1.so\ncore.dump\n' > obsolete
    echo 'lib/v2.so -> app -> lib/v1.so' > order
    noroom apply new disk --create --remove obsolete --order order --room 0

The last command prints:

    removed core.dump (frees 900.0 KiB)
    created lib/v2.so (needs 320.0 KiB)
    replaced app (needs 520.0 KiB, frees 500.0 KiB)
    removed lib/v1.so (frees 300.0 KiB)
    1 replaced, 1 created, 2 removed, 0 already done, 0 left

**Only an ordering keeps an obsolete file until its successor is in place.** A removal goes as soon as the orderings allow, and can't be undone. Without that `order`, lib/v1.so would go first, even if lib/v2.so then failed or didn't fit.

## How sure it is

**Proved**

The proofs assume that the disk does as it's told, and that nothing changes a file while it's read. They also rely on these jobs, which are only tested:
- reading the command line, the orderings and the removal list, and refusing bad ones
- finding every file below SOURCE, and telling whether a name is there below TARGET
- measuring the free room, what a copy needs, and what the reserve holds and is owed.

*Files*
- `plan` changes nothing.
- Apart from the hidden copies in which it writes new versions, the only file that the program opens for writing or truncates is the reserve.
- Apart from those copies, it only removes a file that it has just seen to be a regular one. It never removes a folder that has anything in it. That the empty ones it removes are its own is only tested.
- When it first looks at a file, it only chooses to create it with `--create`, only chooses to remove it if it's listed, and only takes it to be new already if its bytes match. That the run then goes by that choice is only tested.
- Creating a file never overwrites one, because the rename that it uses refuses to. The exception is a disk with neither such a rename nor hard links, where a file that arrives at that instant could be lost.
- A copy gets its name only after the copying has finished, with no failed write. That it has the right bytes and the right name is only tested.
- A copy gets its name only if its source, read again after the copying, had the same checksum. That the other checks notice a changed source, or a writer, is only tested.
- When root runs the program, a copy gets its name only after it has been seen to have the owner and group that were chosen for it. Telling that it's root, and choosing its original's or for a created file its source's, are only tested.
- A file is replaced, created or removed only once every file that must come before it is done. Done means changed, or taken to be new or gone already, and then synced to the disk. Syncing new folders is only tested.
- A name that you skip is never replaced, created or removed, gets no folder, and is left out of the plan. No other name counts as skipped. This goes by the name alone. Sparing what it leads to through a symbolic link is only tested, as is sparing a hidden copy, or a file that the disk knows by another spelling.
- A replacement gets its original's set-ID bits only if it has the same owner and group. That it does get them then, and that a copy starts without them, are only tested. So is keeping attributes and capabilities, and the group for other users.
- A created file or folder is given a mode with no set-ID bits before it gets its name, and a folder's mode lets its owner use it. That the owner and the rest of the mode match its source is only tested.

*Room*
- A plan counts a file with another hard link as freeing nothing, and no file as freeing more than its real blocks. It counts a creation as freeing nothing.
- With `--room`, a run keeps its own count of the room. A replacement adds what the original frees, less the copy's real blocks. A removal adds no more than the file frees, and a creation never adds any. The rest of that count, including folders, abandoned copies and the reserve, is only tested.

*The reserve*

Its first block holds a label that gives its full size, which is how a debt is remembered.
- A file is accepted as a reserve only if it begins as a label does, or is all zeros apart from a partly written label. Its full size counts as no less than what it holds when it's opened.
- `apply` goes on only if the reserve is on TARGET's disk, and wasn't found under any of the batch's names in either folder. Recognizing it under a name is only tested.
- The label is written and synced before the reserve is shrunk. If there's no room to write it again, the one that's there is checked and synced. That a label reads back as the same size is only tested.
- A spend aims to give up just what was asked for, rounded up to a block. It never cuts off more than it still has to give up, and never cuts into the first block.
- The reserve is spent for just two reasons:
  - The plan's next file lacks room, and no removal in the plan is free to go first. The run asks for just what's lacking, or for up to 256 blocks more if the last such spend fell short. That no other order would need less is only tested.
  - The disk has just refused a file that was planned with over 64 blocks to spare. The run asks for no more than the room that was planned for it, and tries it at most once more. That this spend is made, that it's large enough, and that there are no more like it once one hasn't helped, are only tested.
- A run that may have spent anything ends by trying to pay the reserve back, and doesn't exit with 2, unless it's killed or panics in its last steps. It counts the reserve as whole only if it then finds nothing owed. That it takes back all that it can is only tested.

*The report*
- `apply` exits with 0 only if the reserve counts as whole, and every file is skipped or is done in the sense above. That every file which isn't skipped then has its new bytes, or is gone, is only tested.
- The closing report has a line for each file that failed, is skipped or is still to be done. That's proved of the code that prints it. What that code is given, and the wording of every line, are only tested.
- If the planner reports that its search was cut short, `plan` says so, as does `apply` before it acts on that plan. That the planner always reports it is only tested.

**Checked on every call**

Both checks are proved to be made. If one failed, it would stop the run with a panic.
- Each plan keeps the orderings that the planner was given, has room for each copy as measured, and stays within the reserve.
- Each name that's about to be removed is in the list that was read.

**Tested**
- A run does as many files as any order could, of all three kinds, with the least reserve, unless the search was cut short, a copy is refused, a spend falls short, the inodes run out or several files lack the same folder. It's compared with a model that tries every order, on a full disk and with `--room`. A search may be cut short from about three dozen files with orderings. Even then no file that still fits is left out, and a new plan is no worse than the rest of the last one, if that still fits.
- With `--skip`, the same model is matched for the other files. A skipped file stays as it was after a kill, a power cut, a disk error or a panic, and a later run does it. Through random webs of links, what a skipped name leads to stays as it was, and only the files that would change it fail.
- After a kill, a power cut or a disk error, each file is wholly old or new, a created one is absent or whole, the orderings hold, a debt is remembered, and the next run finishes, unless `--room` hides the space. So too with two runs at once, and after a kill for root on a full ext4 disk. Runs whose targets overlap leave each file whole, but may leave some from each batch.
- After a panic in planning, spending or copying, the reserve is still rebuilt or reported as owed, and the files that are left are named. The test makes the planner panic.
- It plans again when freed space doesn't appear or the disk refuses a copy. A log that takes a little of each spend doesn't stop it, and it gives up on a writer that takes everything. Space that a spend gives up late is waited for, each time.
- A copy whose owner, group or attributes the disk refuses never takes the name. A script refuses each of those calls in turn on a real disk, and compares all that the file has before and after.
- A source that's overwritten or swapped at any step of a run never goes in outdated, unless its copy was whole by then. A script tries that on a real disk and on tmpfs, along with mappings and stalled uploads.
- A name that another program takes during a run is left alone. A kill leaves no folder with the wrong mode or owner. With no free inodes, removals that are ready still go ahead.
- Root's room on ext4 disks of many sizes is just what it can write. Under a quota, a reserve that could hold all of the batch's copies, with 256 blocks more if `--room` is given, gets every file replaced.
- The scripts in test/ try sparse files, hard links, the reserve, releases, skips, attributes, changing sources and real kills on a real disk. Full disks, a lack of inodes, quotas and the blocks that ext4 keeps are only simulated, or imitated with `--room` and injected errors. Users other than the one who runs the tests are only simulated.

NOTES.md has the finer rules.
