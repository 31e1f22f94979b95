# noroom

Replaces a batch of files on a Linux disk that's nearly full. Each new version is written beside its original, synced, and renamed over it, in an order that lets the early ones make room for the later ones. If no order fits, it shrinks an emergency reserve file by just what's missing, and rebuilds it afterward. Whatever still won't fit is reported. It can also create new files and remove obsolete ones.

    noroom plan  SOURCE TARGET [--create] [--remove FILE] [--skip NAME]... [--order FILE] [--reserve FILE] [--room SIZE]
    noroom apply SOURCE TARGET [--create] [--remove FILE] [--skip NAME]... [--order FILE] [--reserve FILE] [--room SIZE]
    noroom reserve FILE [SIZE]

Each file below SOURCE replaces the one with the same name below TARGET. Keep SOURCE on another disk, such as /dev/shm. `plan` shows what `apply` would do. After a kill, or once you've found more room, run the same `apply` again. Root also uses the blocks that ext4 keeps for root.

- `--create` creates each file below SOURCE whose name is free below TARGET, and any folders that it needs. They get their source's permissions, without set-ID bits, and its owner and group if you're root. Each missing folder adds a block to the need of every file below it, so `plan` may overstate.
- `--remove` names a list of obsolete files below TARGET, one on each line, with names and comments as in the orderings. Only regular files are removed, and emptied folders stay. One that isn't there is already done. The batch is refused if a name is absolute, has `..` in its path, is also below SOURCE, or leads into SOURCE or to the reserve, the orderings or the list.
- `--skip` leaves a file as it is, for this run only, and may be given several times. NAME is a file below SOURCE or one that's listed for removal, and any other name refuses the batch. The file takes no room and frees none. It's reported as `skipped: NAME` and doesn't count as left. One that's new or gone already just counts as that. **A file that must follow a skipped one is held back, and does count as left.** To exit with 0, skip that one too.
- `--order` names a file of required orderings, among files of all three kinds. Each line is a chain, as in `schema.sql -> etc/app.conf -> VERSION`, and a line that starts with `#` is a comment.
- `--reserve` names the reserve. Make one in good times with `noroom reserve FILE 1G`, or use any file of zeros, such as one from `fallocate`. `noroom reserve FILE` pays back what it's owed.
- `--room` starts with no more than this much free. It only ever lowers the room, so use it under a quota or for a drill. A run doesn't know what a killed one freed within that room, so after a kill, give the room that there is by then.

Under a quota the disk may refuse a file that seems to fit. If it keeps refusing, `apply` takes it that nothing is free, spends the file's whole need plus up to 256 blocks, and tries once more. That may spend more of the reserve than was needed, and `plan` can't foresee it.

| Exit code | Meaning |
|-|-|
| 0 | Every file is done or skipped, and the reserve is whole |
| 1 | Some files are left |
| 2 | The command was refused, or failed before it changed or spent anything |
| 3 | Every file is done or skipped, but reserve is owed |
| 4 | Some files are left, and reserve is owed |

## A drill

Build it with `stet release -o out/noroom`, and put out/ on your PATH. Then, in an empty folder:

    mkdir new disk
    head -c 300K /dev/urandom > disk/cache; head -c 20K  /dev/urandom > new/cache
    head -c 500K /dev/urandom > disk/app;   head -c 520K /dev/urandom > new/app
    head -c 4K   /dev/urandom > disk/conf;  head -c 4K   /dev/urandom > new/conf
    head -c 9M   /dev/urandom > disk/index; head -c 8M   /dev/urandom > new/index
    echo 'app -> conf' > order
    noroom reserve spare 1M
    noroom apply new disk --order order --reserve spare --room 32K

The last command prints:

    replaced cache (needs 20.0 KiB, frees 300.0 KiB)
    spending 208.0 KiB of the reserve
    replaced app (needs 520.0 KiB, frees 500.0 KiB)
    replaced conf (needs 4.0 KiB, frees 4.0 KiB)
    reserve: whole at 1.0 MiB
    won't fit: index (needs 8.0 MiB, 6.7 MiB short)
    3 replaced, 0 already new, 1 left

## A release

This one renames a library, and an old dump makes the room. In another empty folder:

    mkdir -p new/lib disk/lib
    head -c 500K /dev/urandom > disk/app;       head -c 520K /dev/urandom > new/app
    head -c 300K /dev/urandom > disk/lib/v1.so; head -c 320K /dev/urandom > new/lib/v2.so
    head -c 900K /dev/urandom > disk/core.dump
    printf 'lib/v1.so\ncore.dump\n' > obsolete
    echo 'lib/v2.so -> app -> lib/v1.so' > order
    noroom apply new disk --create --remove obsolete --order order --room 0

The last command prints:

    removed core.dump (frees 900.0 KiB)
    created lib/v2.so (needs 320.0 KiB)
    replaced app (needs 520.0 KiB, frees 500.0 KiB)
    removed lib/v1.so (frees 300.0 KiB)
    1 replaced, 1 created, 2 removed, 0 already done, 0 left

**Only an ordering keeps an obsolete file until its successor is in place.** A removal goes as soon as the orderings allow, and can't be undone. Without that `order`, lib/v1.so would go first, even if lib/v2.so then failed or didn't fit.

## How sure it is

**Proved**

The proofs are about the calls that the program makes. They take it that the disk does as it's told, and those about a file's contents assume that nothing changes the file while it's read.

*Files*
- Apart from its own hidden copies, the program never truncates a file by its name, and opens only the reserve for writing. It only removes a file just after seeing that it's a regular one, and only a listed file is marked for removal. It never removes a folder that has anything in it. That the empty ones it removes are its own is only tested, as are reading the list and refusing a bad one. `plan` changes nothing.
- A file is only marked for creation with `--create`, if its name was free. Its copy gets the name by a rename that refuses to overwrite. On a disk with neither such a rename nor hard links, Stet looks first and then renames, so a file that arrives in that instant could be lost.
- A copy gets its name only after the copying has finished, with no write having failed. That it has the right bytes is only tested.
- A file is replaced, created or removed only once every file that must come before it is marked done. A file is marked done only after its synced rename has succeeded, or after it has been found equal to its new version, found gone or removed, and then synced. Reading the orderings and syncing new folders are only tested.
- A file is never replaced, created or removed under a name that's skipped, so no folder is made for it, and the planner is given no job for it. No other file is marked as skipped. Reading `--skip` and refusing a bad name are only tested. So is sparing a skipped file that's also a hidden copy, or that the disk knows by another spelling.
- The program restores set-ID bits only on a copy that has the original's owner and group. That it does restore them, and that a copy starts without them, are only tested. So is keeping attributes and capabilities.
- A created file or folder is given a mode with no set-ID bits before it gets its name, and a folder's lets its owner use it. That the rest of the mode and the owner are its source's is only tested.

*Room*
- An original or a listed file with another hard link is measured as freeing nothing, and none as freeing more than its real blocks. The planner is given that figure for each replacement, no more for a removal, and nothing for a creation.
- After each replacement, a run credits itself with what the original is then measured to free, less the copy's real blocks. It credits no more than was measured for a removal, and nothing for a creation. The rest of the count behind `--room`, including folders, abandoned copies and the reserve, is only tested. So is measuring what a copy will need.

*The reserve*
- A file is accepted as a reserve only if it begins as a label does, or is all zeros apart from a partly written label. `apply` looks for it under each of the batch's names, in both folders, and goes on only if it's on TARGET's disk and isn't found. Recognizing it under a name is only tested.
- A reserve's full size counts as no less than what it holds when it's opened.
- No planned spend is made while the latest plan has a removal that waits for no other file. A planned spend asks for just what the latest plan's first file lacks, rounded up to a block. Only if the planned spend before it fell short may it ask for more, by up to 256 blocks. No cut takes off more than is still to be given up, or touches the first block. Measuring what the reserve holds is only tested.
- The only other spend is for a file that the disk has just refused for lack of room, with a margin of over 64 blocks. It asks for no more than that file's need and margin, and the file gets at most one more try. If that's refused, spends of this kind are marked as over, and none is made while they are. That they stay so, and that the spend is made and is large enough, are only tested.
- A label with the full size is written and synced before the reserve is cut. If there's no room to write it again, one that reads back is synced instead. That a label reads back as the same size is only tested.
- Unless it's killed or panics in its last steps, a run that may have spent anything ends by trying to pay the reserve back, and doesn't exit with 2. It counts the reserve as whole only if the level that it then reports has nothing owed. That a rebuild takes back all that it can, and the report's wording, are only tested.

*The report*
- `apply` exits with 0 only if the reserve counts as whole, and every file is marked done, is skipped, or was found new or gone and then synced. It prints a line for each file that failed, is skipped or is still to be done. What those lines say, and finding every file below SOURCE, are only tested.
- If the planner reports that its search was cut short, `plan` says so, as does `apply` before it acts on that plan. That the planner always reports it is only tested.

**Checked on every call**
- Each plan keeps the orderings, has room for each copy, and stays within the reserve. The check is proved to test just that. A plan that failed it would stop the run with a panic.
- Each name that's removed is in the list that was read. That's proved to be tested before each removal, and any other name would stop the run with a panic.

**Tested**
- A run does as many files as any order could, of all three kinds, with the least reserve, unless the search was cut short, a copy is refused, a spend falls short, the inodes run out or several files lack the same folder. It's compared with a model that tries every order, on a full disk and with `--room`. A search may be cut short from about three dozen files with orderings. Even then no file that still fits is left out, and a new plan is no worse than the rest of the last one, if that still fits.
- With `--skip`, the same model is matched for the other files. A skipped file stays as it was after a kill, a power cut, a disk error or a panic, and a later run does it.
- After a kill, a power cut or a disk error, each file is wholly old or new, a created one is absent or whole, the orderings hold, a debt is remembered, and the next run finishes, unless `--room` hides the space. So too with two runs at once, and after a kill for root on a full ext4 disk. Runs whose targets overlap leave each file whole, but may leave some from each batch.
- After a panic in planning, spending or copying, the reserve is still rebuilt or reported as owed, and the files that are left are named. The test makes the planner panic.
- It plans again when freed space doesn't appear or the disk refuses a copy. A log that takes a little of each spend doesn't stop it, and it gives up on a writer that takes everything. Space that a spend gives up late is waited for, each time.
- A name that another program takes during a run is left alone. A kill leaves no folder with the wrong mode or owner. With no free inodes, removals that are ready still go ahead.
- Root's room on ext4 disks of many sizes is just what it can write. Under a quota, a reserve that could hold all of the batch's copies, with 256 blocks more if `--room` is given, gets every file replaced.
- The scripts in test/ try sparse files, hard links, the reserve, releases, skips and real kills on a real disk. Full disks, a lack of inodes, quotas and the blocks that ext4 keeps are only simulated, or imitated with `--room` and injected errors. Users other than the one who runs the tests are only simulated.

NOTES.md has the finer rules.
