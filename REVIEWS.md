# Reviews

## 2027-01-09, of b801594

### What I tried
I ran the built program as root, on ext4 and tmpfs. Full disks were imitated with `--room` and injected errors. Other users, real quotas and disks that ignore case weren't tried.

- 6,000 random batches, against a separate model that tries every order. They mixed all three kinds of file with skips, orderings, hard links, sparse files and a reserve. The files done, the reserve spent, the contents and the exit codes all matched. Another 3,000 had files that share a missing folder (question 5).
- Kills with long, multibyte and non-UTF-8 names, real signals, two runs at once, a full or closed output, a file size limit, an immutable file, and default ACLs.
- Lists from pipes and with odd line ends, odd names for `--skip`, repeated options, links, sources that change during the copy, and batches of up to 50,000 files.

### Bugs, worst first

**1. A second `--order` silently turns off the first, and a file can be lost.**

    mkdir new disk
    head -c 320K /dev/urandom > new/v2.so; head -c 300K /dev/urandom > disk/v1.so
    echo v1.so > obsolete; echo 'v2.so -> v1.so' > o1; echo '# more' > o2
    noroom apply new disk --create --remove obsolete --order o1 --order o2 --room 0

- Right: keep the orderings of both files, or refuse the command. SPEC.md says that required orderings always hold, so v1.so must stay.
- Seen: `removed v1.so`, then `won't fit: v2.so`. disk/ is empty, and nothing says that o1 was ignored. With `c -> b` in o1 and `b -> a` in o2, it replaces b, a and then c, and exits with 0.
- Likewise `--remove l1 --remove l2` leaves l1's files, and `--reserve r1 --reserve r2` says nothing of r1's debt. Both exit with 0.

**2. A skipped file is replaced or removed if the batch also reaches it through a linked folder.**

    mkdir -p new disk/dumps; echo dump > disk/dumps/core.1; ln -s dumps disk/crash
    printf 'crash/core.1\ndumps/core.1\n' > obsolete
    noroom apply new disk --remove obsolete --skip crash/core.1

- Right: the dump stays, and dumps/core.1 fails or the batch is refused. NOTES.md says that a skipped file is just as it was (rule 8), and that a file fails if doing it would change a skipped one.
- Seen: `removed dumps/core.1`, `skipped: crash/core.1`, and exit code 0. The dump is gone.
- Likewise with disk/lib64 linked to lib, and both lib/x and lib64/x in SOURCE, as `cp -rL` would stage them. With `--skip lib64/x`, the file is replaced and reported as skipped.

**3. A source that changes during its copy can leave a file that's half one version and half another, with exit code 0.**

- Input: new/db is 200 MiB of `A`. Another program has it mapped, and has already written to its first and last pages. Once the hidden copy has its first byte, that program sets the first byte, and then the last, to `B`.
- Right: db fails and stays old. NOTES.md says that a source which changes before the end of its copying fails, and that a replaced file is wholly old or wholly new (rule 1).
- Seen: `replaced db`, and exit code 0. disk/db starts with `A` and ends with `B`, which the source never did.
- `cp -p v2 new/a` did the same, where both versions had one size and one time, as in a reproducible build. That needed the copy slowed down, so that `cp` finished within it. So did `mv v2 new/a`, after which the earlier version went in whole, with exit code 0.

**4. With `--reserve` or `--remove`, one file that the disk can't look up refuses the whole batch, even if it's skipped.** SOURCE and TARGET each have a and sub/x.

    noroom reserve spare 1M
    strace -f -o /dev/null -P sub/x -e inject=openat2:error=EIO \
      noroom apply new disk --skip sub/x --reserve spare

- Right: a is replaced and sub/x is `skipped:`, as happens without `--reserve`. TICKET.md says that a file is skipped even if it would have failed. Without `--skip`, NOTES.md says that an unreadable file holds back only its followers.
- Seen: `noroom: disk/sub/x: the system reported an error`, exit code 2, and nothing replaced, with or without `--skip`. `plan` with an empty `--remove` list is refused too.

**5. Thousands of files that each need some reserve take minutes.** Each of 6,000 files, in 20 folders, grows from 4 KiB to 8 KiB. There are no orderings.

    noroom reserve spare 100M
    noroom apply new disk --reserve spare --room 0

- Right: seconds. `plan` takes 0.15 s, and the same `apply` with room to spare takes 4.6 s.
- Seen: 173 s, nearly all of it processor time. 1,000 files take 5 s, and 2,000 take 19 s. The result is right. SPEC.md only speaks of dozens of files, but the program sets no limit.

### For the owner to decide
These are as README.md or NOTES.md describes, or neither rules them out. I saw each, and each could hurt.

1. **Should a removal wait for the copies by default?** With no ordering, v1 is removed for good even though `plan` shows that v2 won't fit.
2. **Should the orderings be allowed in the batch?** With `--order disk/ORDER` and a new ORDER in SOURCE, the first run replaced ORDER and held back a, which had to follow z. The same command again replaced a, with z still old.
3. **Should a wrong line in the removal list be noticed?** `disk/core`, or `x # old`, counts as already done, with exit code 0. A line for the file `core `, with a space at its end, removes `core`, which is another file.
4. **Should skipping a link spare the file that it leads to?** With disk/app.conf linked to conf.d/real, and both in SOURCE, `--skip app.conf` leaves the link. But a patch made through it is replaced.
5. **Is it all right that a shared missing folder can cost a file, or reserve?** In 8 of 3,000 such batches, `apply` did worse than the best order. Of the three that I read, one left a file that would have fit, and two spent a block too many.
6. **Should a skipped file's followers be held back?** They are, so the exit code isn't 0. This is the open question in NOTES.md.
7. **Should a skipped sparse source be read?** One of 50 GiB delayed the run by 17 s, though its size alone showed that it wasn't new already.
8. **Should runs on a folder and on one below it exclude each other?** Both exited with 0, and the folder ended with one file from each batch.
9. **Should `--room` survive a kill?** The same command then reported `won't fit` for a file that the killed run had made room for.
10. **Is a MiB of reserve too much for a small file under a quota?** After five refusals, a file of 4 KiB cost 1.0 MiB, which was then rebuilt.

## 2027-01-09, second review, of 6ba9042

The code hasn't changed since the review above, and I didn't try its bugs again.

### What I tried
I ran the built program as root, on ext4 and tmpfs. A really full disk, real quotas and other users still weren't tried, though files here belonged to other users.

- About 2,300 runs of one release, each with an error or a kill injected at a different system call, and then a second run. Contents, orderings, the skipped file and the reserve always came out right. Owners and attributes didn't (bugs 1 and 2), and some errors left a hidden copy for the next run.
- 200 tight batches of 30 to 95 files with orderings. None took over 2 s, and `apply` never did fewer files than `plan` showed.
- ACLs, attributes, fragmented sparse files, sticky and append-only folders, and links planted at a hidden copy's name.
- Changing the original, TARGET or the reserve during a run. A reserve that was removed, replaced or emptied gave exit code 3 or 4.
- Paths of 6,000 bytes, odd names in the removal list, huge sizes, few file descriptors, and closed standard streams.

### Bugs, worst first
Each example starts with `mkdir new disk`, in an empty folder.

**1. If the disk refuses to set the owner, root takes over the file, and nothing says so.**

    echo new > new/key; echo old > disk/key; chown 1000 disk/key; chmod 600 disk/key
    strace -f -o /dev/null -e inject=fchown:error=EDQUOT noroom apply new disk

- Right: key keeps its owner, or fails and stays old. NOTES.md says that a new version keeps its owner if root runs the program. A creation does fail in this case.
- Seen: `replaced key`, exit code 0, and nothing on standard error. key is root's, with mode 600, so its owner can't read it. The next run counts it as already new.
- ENOSPC, EIO and EPERM do the same. The group of a file with mode 644 is lost in the same way. I only saw this with injected errors.

**2. Extended attributes that there's no room for are dropped, with exit code 0.**

    echo new > new/a; echo old > disk/a
    python3 -c "import os; os.setxattr('disk/a', 'user.sig', b'x' * 200)"
    strace -f -o /dev/null -e inject=fsetxattr:error=ENOSPC noroom apply new disk

- Right: the copy counts as refused and gets more room, or a fails and stays old. NOTES.md says that a new version keeps the original's extended attributes.
- Seen: `replaced a` and exit code 0, and user.sig is gone. Standard error has "A saved file has fewer permissions or fewer attributes than it had before", which names no file, and comes once however many are hit.
- `trusted.*` attributes and the SELinux label go the same way, and EDQUOT and EIO do it too. No ACL was lost.
- It also happens with nothing injected. On ext4, give disk/a a user.sig of 3,990 bytes, and then give disk/ a default ACL that names 12 users.

**3. Hidden copies pile up, and some are never removed or reported.**

    head -c 300K /dev/urandom > new/a; head -c 300K /dev/urandom > disk/a
    chattr +a disk; noroom apply new disk; noroom apply new disk
    chattr -a disk; noroom apply new disk

- Right: once the folder allows it, a run takes back the space of every hidden copy of a. NOTES.md says that the next run that could do a file removes its hidden copy, and that a kill strands no space (rule 7).
- Seen: the first two runs fail, as they should, but each leaves a full copy and doesn't say so. The third exits with 0, and `.a.HASH-3.saving~` still holds 300 KiB. No later run removes it.
- A kill does it too. Start `apply new disk`, and while it's copying s/a, start `apply new/s disk/s` and kill that during its copy. `.a.HASH-2.saving~` stays for good.
- `plan` counts such a copy as free every time. With a new version of 300 KiB and `--room 0`, `plan` exits with 0, and `apply` says `won't fit`.

**4. A copy's need leaves out the blocks that ext4 uses for its attributes and its map, though its original is credited with them. So a batch that fits is left unfinished.**

    head -c 4K   /dev/urandom > disk/conf; head -c 8K   /dev/urandom > new/conf
    head -c 100K /dev/urandom > disk/app;  head -c 100K /dev/urandom > new/app
    python3 -c "import os; os.setxattr('disk/conf', 'user.sig', b'x' * 200)"
    noroom apply new disk --room 100K

- Right: app and then conf, with exit code 0, as happens with the ordering `app -> conf`. SPEC.md says that real block use is measured, and README.md that a run does as many files as any order could.
- Seen: `replaced conf (needs 8.0 KiB, frees 8.0 KiB)`, though it took 12 KiB. Then `won't fit: app`, 4.0 KiB short, and exit code 1. `plan` promises both.
- An ACL that names 8 users is enough. With nine files like conf and `--room 12K`, `plan` promises nine, and `apply` does two.
- With sparse files the run overdraws `--room`. Give img, old and new, 20,000 blocks of data with a hole after each. Add a new file z of 200 KiB, `img -> z`, and a reserve of 80004K. With `--create --room 0` it says `reserve: whole` and exits with 0, though the files now hold 200 KiB more.

### For the owner to decide
These are as README.md or NOTES.md describes, or neither rules them out. I saw each, and each could hurt.

1. **Should a file fail if its original changes during the copy?** A `chmod 600` during a copy of 1 GiB was undone, so everyone could read the file again. A `chown` was undone too, and a patched file that was moved into place was overwritten. Nothing was said.
2. **Should a source that's still open for writing be used?** With an upload stalled at 100 of 400 KiB, the part replaced a whole original, with exit code 0.
3. **Should there be a warning when an original is open for writing?** It's replaced, and all that its writer adds afterward is lost. The only sign is `frees 0 B`.
4. **Should root be able to replace another user's file in a sticky folder that all can write, such as /var/tmp?** It fails with `access is denied`, and so does root's own file if it has a second hard link. `plan` promises both, and no page mentions it. `--remove` does remove another user's file there.
5. **Should a reserve that holds nothing count as whole?** A file from `truncate -s 1G` or `fallocate -n` gives `reserve: whole at 0 B` and exit code 0. So does the empty file that `noroom reserve spare 1G` leaves when there's no room for the label.
6. **Should a run notice that TARGET was swapped?** When TARGET was a link that moved to another release during the run, the old folder was changed and the exit code was 0.
7. **Should a killed run's hidden copy be reported when its file has left the batch?** After a kill, I took the file out of SOURCE. The next run exited with 0, and left the copy's 300 KiB without a word.
