# Notes

## Open questions
- **Should a skipped name that leads to a folder spare all that's in it?** The ticket says to spare whatever the name leads to, and its example is a file. I took a folder to be changed by any change below it, since a failure can be put right and a removal can't. So with `crash` listed and linked to `dumps`, `--skip crash` fails every file below `dumps`, as does `--skip dumps` if that's listed.
- **Should a file whose source is open for writing fail even if it has those bytes already?** The ticket makes no exception, and the bytes may be half an upload. So it fails, and holds back its followers. That includes a source that's a hard link to its own original, while a service writes to that.

## Rules that must always hold
1. **I never lose a file.** An original is never truncated or removed to make room for its replacement. Apart from the program's own hidden copies, nothing is removed unless I listed it, and creating a file never overwrites one. Whatever stops a run, a replaced file is wholly old or wholly new, and a created one is absent or whole.
2. **My orderings hold.** A file isn't replaced, created or removed until every file that must come before it is done and that is safely on the disk, even across kills and power cuts. No ordering that I give is ever ignored.
3. **Space that won't come back isn't counted on.** A file with another hard link counts as freeing nothing, whether it's replaced or removed, and a sparse one frees only its real blocks.
4. **My reserve is spent only when necessary.** Until a copy is refused or a spend falls short, no more of it is spent than the plan needs. Nothing is spent where a removal could go first and make the room.
5. **I'm never left short without being told.** Any reserve that was spent is rebuilt as far as the disk allows, and the rest is reported as owed, even if the run that spent it was killed.
6. **The report is true.** Success means that every file is done or skipped, and the reserve is whole. A file that's reported as done is one whole version, with all that it's meant to keep. Otherwise each file that's left is named, and running the command again carries on.
7. **A kill strands no space.** The same command can use whatever the killed run freed or spent, for root too, unless `--room` says less.
8. **What a skipped name leads to is just as it was,** however the run ends.

## Other rules

### What comes first
- The reserve is necessary when it lets more files be done, even if the whole batch still won't fit, and even if it can't all be paid back.
- When not everything fits, the most files come first, whatever their kind. No file matters more than another, apart from the required orderings.
- A removal goes as soon as the orderings allow, even if no copy needs its room or will fit.
- Rebuilding the reserve comes before leaving space free, even if that leaves the disk with nothing.

### Files
- SOURCE's files are only read.
- Only regular files that exist are replaced. One that's a link, unreadable or on another disk than TARGET fails, and holds back only the files that must follow it. So does one that's missing, without `--create`.
- The batch is refused if SOURCE holds anything but regular files and folders, or a name like a hidden copy's (`.NAME.HASH.saving~`), or if an original is inside SOURCE.
- A file that has its new bytes already counts as done, whoever wrote them. It's synced and not rewritten, and an ordering through it still holds.
- A new version keeps the original's mode, ACL and extended attributes, but not its `chattr` flags, or `security.ima` and `security.evm`, which vouch for the old contents. It gets no ACL from its folder. It keeps its owner and its `setcap` capabilities if root runs the program. It keeps its group too, unless the user can't give it that group: then the file fails if the group had rights of its own. Set-ID bits are kept only if the owner and group are. An original's other hard links keep the old contents.
- No room for an attribute or an ACL counts as a refused copy. Any other refusal of one fails the file at once, as does any refusal of the owner or group, even a quota's. A user other than root goes without an attribute that's denied, and is told on standard error, unless it's the capabilities. A denied ACL fails the file.
- An attribute whose name isn't UTF-8 is kept, but any refusal of it fails the file, as does a refusal of that file's ACL.
- A file fails if its source is written to or swapped between the start of the run and the end of its copying, or if SOURCE itself is swapped. The next run picks it up. Files that were found to be new already aren't compared again.
- That goes by the source's change time, so another program's `chmod`, `chown` or `ln` of it fails the file too. A source that's a hard link to a file which the run may replace or remove goes by its size, modification time and contents instead.
- A file also fails if Linux says that its source is open for writing when it's first examined, or just before or after its copying. A skipped file with such a source counts as skipped, and not as new already.
- A killed run may leave one hidden copy. The next run that could do that file, but for a source that's changing, removes it, and counts its space only once it's gone. `plan` assumes that it will go, and can't tell apart the copies of files whose names share their first 219 bytes.

### Creating
- A file is created if nothing has its name when the run starts. If something takes the name later, that's left alone and the file fails. So does a file whose path has a link or a file in place of a folder, or leads to another disk.
- It gets its source's permission bits and sticky bit, whatever the umask, but no set-ID bits, ACL or attributes. It gets its source's owner and group if root runs the program, and fails at once if the disk won't allow that, even for lack of room.
- A missing folder is made likewise, but its owner may always read, write and enter it. It's only made for a file that's about to be copied, so SOURCE's empty folders aren't. It stays if the copy then fails. A folder that exists is used as it is.
- A folder is made as `.NAME.folder.saving~`, and only gets its name once it has its mode and owner. A killed run may leave that one, empty, and it's removed like a hidden copy.
- A folder counts as one block. Until it's made, that block is part of the need of each file below it, so `plan` may overstate, and `apply` plans again once it's made.

### Removing
- The list has one path below TARGET on each line, with spaces, `./` and comments as in the orderings. Blank lines and repeats are ignored. `a//b` and `a/./b` mean `a/b`, and a name that ends in `/` fails.
- The batch is refused if a listed name is absolute, has `..` as a part, is also below SOURCE as a file or a folder, or leads into SOURCE. It's also refused if the name is the reserve, the orderings or the list, or a hard link to one, or if the disk takes it for an original's name, as when it ignores case.
- A listed file that isn't there is already done, and its folder is synced before its followers go. It isn't looked for again during that run.
- One that isn't a regular file, is reached through a link, or is on another disk fails and stays, wherever the link leads. Emptied folders stay.
- A removal needs no room, and frees what replacing that file would. If the disk refuses it, it fails, and no reserve is spent on it.

### Skipping
- A name for `--skip` is matched exactly, apart from one `./` before it. A listed file goes by the name that the report gives it, so `a/b` and not `a//b`. Whatever is listed can be skipped, even if it turns out to be a folder.
- A skipped file is still part of the batch. It can be named in the orderings, it can't be the reserve or lead to it, and it's read to see whether it's new already. If it's new or gone already, it's synced and its followers go ahead, or it fails if it can't be synced.
- Any other skipped file holds back all that must follow it. A follower that's new or gone already is synced and counts as done, but the ordering through it still holds.
- A killed run's hidden copy of a skipped file is removed just as it would be without the option, so that its space isn't stranded. So is that of a file which fails for a skipped one's sake. One that a skipped name leads to, or that's in a folder that it leads to, stays.
- A skipped name's symbolic links are followed as they are when the run starts, even out of TARGET and back. If they lead to nothing, that place is kept free.
- A name that can't be looked up, or whose link goes where the user may not look, spares only itself. If the disk gives any other error on the way through a link, the batch is refused.
- A file also fails if the disk takes it and a spared file for one, as when it ignores case or a folder is mounted twice, or if the spared file is a hidden copy of it. Two spellings are only noticed for a file that exists and has one link.

### Orderings
- A name is a path below SOURCE, or one that's listed for removal. Spaces around it are dropped, and `./` may go before it, as it has to for a line's first name if that starts with `#`. A name can't contain `->` or a line break.
- An unknown name or a circle refuses the batch.

### Room
- A sparse source gets a hole for each block of zeros, and any other is stored in full. A sparse source is read in full, holes included, at about a minute for 100 GiB.
- An original or a listed file that's open for writing counts as freeing nothing, where Linux will say so. One that's held by a reader or a snapshot is only noticed when its space fails to appear.
- Missing space is given up to a second to appear, after a sync of the whole disk. Then the rest is planned with what's there.
- If the disk refuses a copy that should fit, that file is planned again with a margin of 4, 16, 64 and then 256 blocks, which the reserve may pay for. If the measured room and the reserve together can't cover its next margin, it's reported as not fitting, with that margin given apart from its need. What it's short of covers both.
- If a file is refused at the widest margin, the run takes it that nothing is free. It spends the file's need plus 256 blocks, or all that can be spent if that's less, waits for the disk to show that space, and tries once more. If the file is refused again it fails, and the run makes no more spends of this kind. With nothing to spend, after a signal or with no free inodes, it just fails. Other files still get their turn, planned by the measured room.
- With no free inodes, removals that are ready still go ahead. If there are still none, the run stops, and spends nothing more. `plan` says so too, and assumes that a removal gives its inode back unless the file has another link. It doesn't foresee a change that will be denied, or the last inode being used up, as creations may do.
- Root uses the blocks that are kept for it, in every command. Its room is the free blocks, less those that ext4 gives to nobody: 4,096, or 2% of the disk if that's fewer. It's never less than what's available to others, which is all that they get. The same sum is used on every kind of disk, so on Btrfs or NFS `plan` may promise root too much, and `apply` learns of it from refusals.
- `--room` only lowers the room. It's about the start of one run, and isn't remembered. From there the run keeps its own count, by what each original frees at the moment it's replaced or removed. So it can't see that a reader still holds a file's space, unless the disk itself runs short.
- `apply` plans again before each spend. Once 50 of its searches have been cut short, the rest are brief.

### The reserve
- It has to be on TARGET's disk, have one name, not be part of the batch, and either have a label or be all zeros, apart from the start of a label whose write failed. Otherwise the command is refused.
- Its first block holds a label with its full size, and is never spent. A plain file of zeros is labeled when it's first spent, with the size of its real blocks. So is one that has been made larger than its label says. Holes count for nothing.
- Every `apply` that names it pays back what's owed, whichever run spent it. If the disk refuses room that was measured, it tries once more after a second. `reserve FILE SIZE` sets a new full size, rounded up to whole blocks. Once a sync of the reserve has failed, that run can't change it again, so it says that some may be owed.
- If a spend falls short because something else took its space, the next one adds a cushion: 4 blocks, then four times as much each time, or what went missing if that's more. The widest is 256 blocks, or an eighth of what's left of the reserve if that's less, but at least 4. If that falls short too, or shrinking it fails, the run goes on without it.

### Running
- A second run on the same TARGET or reserve is refused as busy. One on a folder above or below TARGET isn't, and the last to replace a file wins. `plan` takes no lock.
- SIGINT, SIGTERM and SIGHUP stop `apply` after the file that it's copying or removing. It still rebuilds the reserve and reports.
- If a bug stops `apply` while it's planning or copying, it says so, and still rebuilds the reserve and reports. The files that it had done are then counted as already new or done, and `--room` counts from its starting figure.
- A line that can't be written to standard output goes to standard error, and the run carries on.
- K, M and G are powers of 1,024.
