# Notes

## Open questions
- **What makes a file "earlier"?** SPEC.md doesn't say. Files are taken in order of modification time, and by path where times tie. A store that was copied without its times gets the copy's order, which changes who is whose relative and which folder a repeat is charged to.
- **What makes a relative the "closest"?** It's the earlier file in which the most bytes of this one were confirmed, and the later one on a tie. Only files that the samples led to are compared, so a closer one can be missed.
- **Does rule 4 mean every earlier stretch, or those that the index points to?** It holds for those that the index points to, which are the latest three to have each sample, and only those samples count as shared. So an original isn't compared once three later stretches have had each of its samples, even if none of them has them all. Remembering every stretch would need more memory for each sample.
- **Should compressed documents be unpacked?** They aren't. Bytes are compared as they're stored, so revisions of a zipped format (DOCX, XLSX, OFD) may show little repetition.

## Rules that must always hold
1. Savings are never overstated. A byte counts as repeated only after it was compared directly with an earlier copy, it counts once, and the first copy never counts.
2. Repeated and remaining bytes add up to the total, for every file, every folder and the whole store.
3. The index stays within the memory that I gave it. When it fills, it samples more sparsely, and it forgets nothing that the sparser sample includes.
4. The earlier stretch that shares the most samples is always compared.
5. A file's relative is another, earlier file, which really holds the bytes that they're said to share.
6. My documents are only read, and if one can't be read I'm told.

## Other rules
- Only whole chunks count as repeated, so a small edit leaves a few hundred bytes around it as remaining. Nothing is deducted for the records that a store without repeats would need.
- A repeat is charged to the later copy's folder, wherever the first copy is.
- Sizes are files' lengths, and not their blocks on disk. So the holes in a sparse file, and blocks that the disk already shares, can count as repeated.
- Symbolic links below the folder, pipes and devices are left out. Hidden files are included. A file with several hard links is counted once, under its first path.
- If a file can't be read, or changes during the run, it's named on standard error. It stays in the total, and what wasn't read counts as remaining. A folder that can't be listed is named too, and its contents are in no total.
- A change that keeps a file's size and modification time isn't noticed, so measure a store that's at rest.
- A stretch with fewer than 64 different chunks is sampled 2 to 8 times as densely as the report's rate, so that short forms are found.
- Files and folders are printed in order of path. In a path, `\xNN` stands for a byte that isn't UTF-8 (as in a GBK name), or that's part of a control character, `<` or `\`.
- A store of more than 2^32 - 1 stretches, which is about a petabyte, is refused.
