# Notes

There are no open questions about the spec.

## Rules that must always hold
README.md's limits say more about each exception here.

1. **I never lose a file.** An original is never truncated or removed to make room for its replacement. Apart from the program's own hidden copies, nothing is removed unless I listed it, and creating a file never overwrites one. Whatever stops a run, a replaced file is wholly old or wholly new, and a created one is absent or whole. The exception is a file that's moved onto an original's name during its copy, which is overwritten.
2. **My orderings hold.** A file isn't replaced, created or removed until every file that must come before it is done and that is safely on the disk, even across kills and power cuts. No ordering that I give is ever ignored. There are two exceptions: nothing is synced for a listed file whose folder is gone too, and a batch that replaces its own orderings gives the next run the new ones.
3. **Space that won't come back isn't counted on.** A file with another hard link counts as freeing nothing, whether it's replaced or removed, and a sparse one frees only its real blocks. The exception is a hidden copy that no run removes, which `plan` counts as free.
4. **My reserve is spent only when necessary.** Until a copy is refused or a spend falls short, no more of it is spent than the plan needs. Nothing is spent where a removal could go first and make the room.
5. **I'm never left short without being told.** Any reserve that was spent is rebuilt as far as the disk allows, and the rest is reported as owed, even if the run that spent it was killed.
6. **The report is true.** Success means that every file is done or skipped, and the reserve is whole. A file that's reported as done is one whole version, with all that it's meant to keep. Otherwise each file that's left is named, and running the command again carries on. There are two exceptions: a change to an original's mode or owner during its copy is undone, and an unlabeled reserve that holds nothing counts as whole.
7. **A kill strands no space.** The same command can use whatever the killed run freed or spent, for root too, unless `--room` says less. The exceptions are hidden copies that have piled up for one file, and one whose file has left the batch.
8. **What a skipped name leads to is just as it was,** however the run ends. If that's a folder, so is all that's in it.

## Other rules

### What comes first
- When not everything fits, the most files come first. No file or kind of file matters more than another, apart from the required orderings. README.md names the cases in which a run may do fewer than it could.
- So the reserve is necessary when it lets more files be done, even if the whole batch still won't fit, and even if it can't all be paid back.
- Rebuilding the reserve comes before leaving space free, even if that leaves the disk with nothing.

### Files
- SOURCE's files are only read.
- The batch is refused if SOURCE holds anything but regular files and folders, or a name like a hidden copy's, or if an original is inside SOURCE.
- Only regular files on TARGET's disk are replaced or removed, and no link is followed on the way to any file. Anything else fails and stays, as does an original that's unreadable, or missing without `--create`. So does a file to create whose path has a link or a file in place of a folder, or leads to another disk.
- A file that fails holds back only the files that must follow it. The exception is a lookup error with `--reserve` or `--remove`, which refuses the batch.
- A file that has its new bytes already counts as done, whoever wrote them, and so does a listed file that isn't there. It's synced along with its folder, as far as they exist, and it fails if that can't be done. An ordering through it still holds. It isn't rewritten, or looked at again during that run.
- An original's other hard links keep the old contents.

### Sources that change
- A file fails if its source is written to or swapped between the start of the run and the end of its copying, or if SOURCE itself is swapped.
- That goes by the source's inode and change time, so another program's `chmod`, `chown` or `ln` of it fails the file too. A source that's a hard link to a file which the run may replace or remove goes by its size, modification time and contents instead. Every source is also read again after it's copied, to compare a checksum.
- A file fails if Linux says that its source is open for writing when it's first examined, in `plan` too, or just before or after its copying. That's so even if the target has those bytes already. A skipped file with such a source counts as skipped.

### Owners, modes and attributes
- A new version keeps the original's mode, ACL and extended attributes, but not its `chattr` flags, or `security.ima` and `security.evm`, which vouch for the old contents. It gets no ACL from its folder. It keeps its owner and its `setcap` capabilities if root runs the program. It keeps its group too, unless the user can't give it that group: then the file fails if the group had rights of its own. Set-ID bits are kept only if the owner and group are.
- A created file gets its source's permission bits and sticky bit, whatever the umask, but no set-ID bits, ACL or attributes. It gets its source's owner and group if root runs the program. A missing folder is made likewise, but its owner may always read, write and enter it.
- If the disk refuses the owner or group of a file or a folder, the file fails at once, even if that's for lack of room or a quota's.
- No room for an attribute or an ACL counts as a refused copy, and any other refusal of one fails the file at once. But a user other than root goes without an attribute that's denied, unless it's the ACL, and is told on standard error, unless it's the capabilities.
- An attribute whose name isn't UTF-8 is kept, but any refusal of it fails the file, as does a refusal of that file's ACL.

### Hidden copies
- A file is written as `.NAME.HASH.saving~`. A folder is made as `.NAME.folder.saving~`, and only gets its name once it has its mode and owner. A killed run may leave one of these, and a folder is left empty.
- The next run that could do that file removes it, and counts its space only once it's gone. That's so even if the file is skipped, fails for a skipped one's sake, or has a source that's changing. The exception is copies that have piled up, some of which stay.
- One that a skipped name leads to stays, and its file fails.
- `plan` assumes that a hidden copy will go, and can't tell apart the copies of files whose names share their first 219 bytes.

### Creating
- A file is created if nothing has its name when the run starts. If something takes the name later, that's left alone and the file fails.
- A folder is only made for a file that's about to be copied, so SOURCE's empty folders aren't. It stays if the copy then fails. A folder that exists is used as it is.
- Once a folder is made, `apply` plans again with what its other files then need.

### Removing
- In the list, blank lines and repeats are ignored. `a//b` and `a/./b` mean `a/b`, and a name that ends in `/` fails.
- The batch is refused if a listed name is absolute, has `..` as a part, is also below SOURCE as a file or a folder, or leads into SOURCE. It's also refused if the name is the reserve, the orderings or the list, or a hard link to one, or if the disk takes it for an original's name, as when it ignores case.
- A removal needs no room, and frees what replacing that file would. If the disk refuses it, it fails, and no reserve is spent on it.

### Skipping
- A name for `--skip` is matched exactly, apart from one `./` before it. A listed file goes by the name that the report gives it, so `a/b` and not `a//b`. Whatever is listed can be skipped, even if it turns out to be a folder.
- A skipped file is still part of the batch. It can be named in the orderings, it can't be the reserve or lead to it, and it's read to see whether it's new already. If it's new or gone already, it's treated as if it weren't skipped, so its followers go ahead.
- A skipped file's follower that's new or gone already is synced and counts as done, but still holds back its own followers.
- A skipped name's symbolic links are followed as they are when the run starts, even out of TARGET and back. If they lead to nothing, that place is kept free. The spared file's other hard links are still done.
- A name that can't be looked up, or whose link goes where the user may not look, spares only itself. If the disk gives any other error on the way through a link, the batch is refused.
- A file also fails if the disk takes it and a spared file for one, as when it ignores case or a folder is mounted twice. Two spellings are only noticed for a file that exists and has one link.

### Orderings
- A name is a path below SOURCE, or one that's listed for removal. An unknown name or a circle refuses the batch.
- Here and in the list, spaces around a name are dropped, and `./` may go before it, as it has to for a line's first name if that starts with `#`. A name can't contain a line break, or in the orderings `->`.

### Room
- A sparse source gets a hole for each block of zeros, and any other is stored in full. A sparse source is read in full, holes included, at about a minute for 100 GiB.
- An original or a listed file that's open for writing counts as freeing nothing, where Linux will say so. One that's held by a reader or a snapshot is only noticed when its space fails to appear.
- Missing space is given up to a second to appear, after a sync of the whole disk. Then the rest is planned with what's there.
- If the disk refuses a copy that should fit, that file is planned again with a margin of 4, 16, 64 and then 256 blocks, which the reserve may pay for. If the measured room and the reserve together can't cover its next margin, it's reported as not fitting, with that margin given apart from its need. What it's short of covers both.
- If a file is refused at the widest margin, the run takes it that nothing is free. It spends the file's need plus 256 blocks, or all that can be spent if that's less, waits for the disk to show that space, and tries once more. If the file is refused again it fails, and the run makes no more spends of this kind. With nothing to spend, after a signal or with no free inodes, it just fails. Other files still get their turn, planned by the measured room.
- With no free inodes, removals that are ready still go ahead. If there are still none, the run stops, and spends nothing more. `plan` says so too, and assumes that a removal gives its inode back unless the file has another link. It doesn't foresee a change that will be denied, or the last inode being used up, as creations may do.
- In every command, root's room is the free blocks, less those that ext4 gives to nobody: 4,096, or 2% of the disk if that's fewer. It's never less than what's available to others, which is all that they get. The same sum is used on every kind of disk, so on Btrfs or NFS `plan` may promise root too much, and `apply` learns of it from refusals.
- From the figure that `--room` gives, the run keeps its own count, by what each original frees at the moment it's replaced or removed. So it can't see that a reader still holds a file's space, unless the disk itself runs short.
- `apply` plans again before each spend. Once 50 of its searches have been cut short, the rest are brief.

### The reserve
- It has to be on TARGET's disk, have one name, not be part of the batch, and either have a label or be all zeros, apart from the start of a label whose write failed. Otherwise the command is refused.
- Its first block holds a label with its full size, which is how a debt is remembered, and is never spent. A plain file of zeros is labeled when it's first spent, with the size of its real blocks. So is one that has been made larger than its label says. Holes count for nothing.
- Every `apply` that names it pays back what's owed, whichever run spent it. If the disk refuses room that was measured, it tries once more after a second. `reserve FILE SIZE` sets a new full size, rounded up to whole blocks. Once a sync of the reserve has failed, that run can't change it again, so it says that some may be owed.
- If a spend falls short because something else took its space, the next one adds a cushion: 4 blocks, then four times as much each time, or what went missing if that's more. The widest is 256 blocks, or an eighth of what's left of the reserve if that's less, but at least 4. If that falls short too, or shrinking it fails, the run goes on without it.

### Running
- A second run on the same TARGET or reserve is refused as busy. One on a folder above or below TARGET isn't, and the last to replace a file wins, so some may be left from each batch. `plan` takes no lock.
- SIGINT, SIGTERM and SIGHUP stop `apply` after the file that it's copying or removing, and a bug in its planning or copying stops it at once. Either way it says so, and still rebuilds the reserve and reports. After a bug, the files that it had done are counted as already new or done, and `--room` counts from its starting figure.
- A line that can't be written to standard output goes to standard error, and the run carries on.
- K, M and G are powers of 1,024.
