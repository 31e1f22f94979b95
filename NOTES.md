# Notes

## Open questions
SPEC.md is a brief. These are the readings that the owner might want changed.
- **Where do the new contents come from?** From a folder that mirrors the target's names, which is best kept on another disk. Its files are only read.
- **When is the reserve "necessary"?** When it lets more files be replaced, even if the whole batch still won't fit, and even if it can't all be paid back.
- **What comes first when not everything fits?** The number of files. No file matters more than another, apart from the required orderings.
- **Does rebuilding the reserve come before leaving space free?** Yes. It takes back as much as it's owed, even if that leaves the disk with nothing free.

## Rules that must always hold
1. **I never lose a file.** An original is never truncated or removed to make room. Whatever stops a run, each file is wholly old or wholly new.
2. **My orderings hold.** A file isn't replaced until every file that must come before it is new and safely on the disk, even across kills and power cuts.
3. **Space that won't come back isn't counted on.** A file with another hard link counts as freeing nothing, and a sparse one frees only its real blocks.
4. **My reserve is spent only when necessary,** and no more of it than the batch needs.
5. **I'm never left short without being told.** Any reserve that was spent is rebuilt or reported as owed, even if the run that spent it was killed.
6. **The report is true.** Success means that every file is new and the reserve is whole. Otherwise each file that's left is named, and running the command again carries on.
