# Notes

## Open questions
1. **Should rule 4 count every sample that a stretch shares?** It counts only those that still point to it, so an original that holds all of a revision can lose to eight later files that each hold a little. Remembering more stretches for each sample would help, but takes more memory and changes today's lines.
2. **Should the report mark exact copies?** A line with total = repeated = shared can also be a form that's wholly inside a different relative. So it isn't safe to delete by the report today. A mark would change the report's format.
3. **Should the holes in sparse files count?** They do, so an empty image of 1 GiB that takes no disk is reported as saving 1 GiB. Counting blocks on disk would be nearer the real saving, but the totals would no longer be the files' lengths.
4. **Is the store on a network disk that gives many files one inode number?** If so, files that also have the same size and time are taken for one file's names, and all but the first are left out without a word. Keeping them would overstate the savings wherever they really are one file.
5. **Should `shared` count a chunk once?** It counts each time that the file has it, so 200,000 zeros share 196,608 bytes with a relative of 5,000. Counting once would favor real revisions over padding, and change some relatives.
6. **Should a change that keeps a file's size and time be noticed?** The disk's own time of change would show it, but would also name files whose permissions had changed, or that were given a link.
7. **Could anyone plant files to slow the run?** 20 MB of chunks that were made to have one fingerprint take about 25 s. A keyed hash in the second pass would stop that, and slow an ordinary store by about 8%, so it isn't used.

## Rules that must always hold
1. Savings are never overstated. A byte counts as repeated only after it was compared directly with an earlier copy, it counts once, and the first copy never counts.
2. Repeated and remaining bytes add up to the total, for every file, every folder and the whole store.
3. The index stays within the memory that I gave it. When it fills, it samples more sparsely, and it forgets nothing that the sparser sample includes.
4. Of the earlier stretches that the index points to, the one that shares the most samples is always compared.
5. A file's relative is another, earlier file, which really holds the bytes that they're said to share.
6. My documents are only read, and if one can't be read I'm told.
7. An exact copy of an earlier file is always wholly repeated, and its relative is identical to it.
8. A file counts as a copy only after all of its bytes were compared directly with that relative's.

## Other rules
- "Earlier" goes by modification time, and then by path. So a store that was copied without its times gets the copy's order.
- A file is an exact copy if it isn't empty, and an earlier file has the same length and the same bytes. Its relative is the latest such file, even if a later, different one holds as much.
- A file that can't be read in full is neither a copy nor the original of one.
- For any other file, the "closest" relative is the earlier file in which the most of its bytes were confirmed, and the later one on a tie.
- Zipped documents (DOCX, XLSX, OFD) are compared as they're stored, for now, so their revisions may show little repetition.
- Only whole chunks count as repeated, so a small edit leaves a few hundred bytes around it as remaining. Nothing is deducted for the records that a store without repeats would need.
- A repeat is charged to the later copy's folder, wherever the first copy is.
- Sizes are files' lengths, and not their blocks on disk. So the holes in a sparse file, and blocks that the disk already shares, can count as repeated.
- Symbolic links below the folder, pipes and devices are left out. Hidden files are included. A file with several hard links is counted once, under its first path.
- If a file can't be read, or has changed since the listing when it's read, it's named on standard error. It stays in the total, and what wasn't read counts as remaining. A folder that can't be listed is named too, and its contents are in no total. The same goes for a name that's in its folder but can't be looked up, as when it has just been renamed or removed.
- A change that keeps a file's size and modification time isn't noticed. Nor is one after its last read, or a move into a folder that was already listed. So measure a store that's at rest.
- A stretch with fewer than 64 different chunks is sampled 2 to 8 times as densely as the report's rate, so that short forms are found.
- Files and folders are printed in order of path. In a path, `\xNN` stands for a byte that isn't UTF-8 (as in a GBK name), or that's part of a control character, `<` or `\`.
- A store of more than 2^32 - 1 stretches, which is about a petabyte, is refused.
