# Notes

## Rules that must always hold
1. Savings are never overstated. A byte counts as repeated only after it was compared directly with an earlier copy, it counts once, and the first copy never counts.
2. Repeated and remaining bytes add up to the total, for every file, every folder and the whole store.
3. The index stays within the memory that I gave it. When it fills, it samples more sparsely, and it forgets nothing that the sparser sample includes.
4. Of the earlier stretches that the index points to, the one that shares the most samples is always compared. Only the samples that still point to a stretch count.
5. A file's relative is another, earlier file, which really holds the bytes that they're said to share.
6. My documents are only read, and if one can't be read I'm told.
7. An exact copy of an earlier file is always wholly repeated, and its relative is identical to it.
8. A file counts as a copy only after all of its bytes were compared directly with that relative's.
9. A package is either unpacked whole, with every size and checksum right, or measured as stored, and I'm told. No package, however it's made, stops the run.
10. A file never saves more than its confirmed repeats, or than the disk that storing only its remaining bytes would free.
11. With `--unpack`, rules 1 to 8 hold of the files' content.
12. `--unit` changes only how sizes are printed. The lines and their order, the relatives, the percentages, the messages and the exit code are the same as without it.
13. A printed size is always less than a tenth of the unit away from the exact size.
14. Adding or removing one row in a long list leaves at least 95% of it repeated, however few different rows it has.
15. Another ZIP joined after a sound package's end, within the limit, never changes that package's content or keeps it from being unpacked.
16. What's done to make `--unpack` faster changes no figure and writes nothing to disk, and its memory stays within what README.md says.

## Other rules
- "Earlier" goes by modification time, and then by path. So a store that was copied without its times gets the copy's order.
- A file is an exact copy if it isn't empty, and an earlier file has the same length and the same bytes. Its relative is the latest such file, even if a later, different one holds as much.
- A file that can't be read in full is neither a copy nor the original of one.
- For any other file, the "closest" relative is the earlier file in which the most of its bytes were confirmed, and the later one on a tie.
- Only whole chunks count as repeated, so a small edit leaves a few hundred bytes around it as remaining, or a few thousand in a list that has few different rows. Nothing is deducted for the records that a store without repeats would need.
- A repeat is charged to the later copy's folder, wherever the first copy is.
- Sizes are files' lengths, and not their blocks on disk. So the holes in a sparse file, and blocks that the disk already shares, can count as repeated.
- Symbolic links below the folder, pipes and devices are left out. Hidden files are included. A file with several hard links is counted once, under its first path.
- If a file can't be read, or has changed since the listing when it's read, it's named on standard error. It stays in the total, and what wasn't read counts as remaining. A folder that can't be listed is named too, and its contents are in no total. The same goes for a name that's in its folder but can't be looked up, as when it has just been renamed or removed.
- A change that keeps a file's size and modification time isn't noticed, unless a package then fails to unpack. Nor is one after its last read, or a move into a folder that was already listed. So measure a store that's at rest.
- A stretch with fewer than 64 different chunks is sampled 2 to 8 times as densely as the report's rate, so that short forms are found.
- Files and folders are printed in order of path. In a path, `\xNN` stands for a byte that isn't UTF-8 (as in a GBK name), or that's part of a control character, `<` or `\`.
- A store of more than 2^32 - 1 stretches, which is about a petabyte of content, is refused.

With `--unpack`:
- A package is a file that begins with 50 4B 03 04. Its content is the parts that its directory lists, unpacked and joined in byte order of name, with ties in the directory's order. A package inside it stays packed. Any other file's content is its own bytes, and the rules above go by content.
- A package with other bytes after its end is unpacked, and those bytes are never saved. With more than about 64 KiB of them, its directory counts as missing.
- A package ends with the first end record that comes right after its directory, and isn't inside a part of a later one. So a joined ZIP is just other bytes, whatever records it has, and a damaged package is refused for its own flaw.
- A package is measured as stored if it's damaged, if a part is encrypted or neither stored nor deflated, if its directory needs ZIP64, or if its content is over 16 MiB. It's named once on standard error, which leaves the exit code as it is.
- A size or a checksum has to be right in a part's own header and its data descriptor, as well as in the directory. A header may leave them as zeros if a descriptor follows, and either may have ZIP64's wider sizes. A deflated part has to end in its last packed byte.
- Parts overlap if their headers, packed bytes or descriptors do, with each other or with the directory. There may be gaps between them. A part's name and method are taken from the directory alone.
- `on disk` is a file's length. An unpacked package `saves` its parts' packed size less its remaining bytes, but never below 0 or above its `repeated`. Any other file saves its `repeated`. Percentages give `saves` out of `on disk`.
- The time goes by the size of the packages and of their content, however many revisions there are and however a part is divided into deflate blocks. Limit 14 in README.md gives the exception.
- A file that can't be read while it's checked for a package is named as unreadable, and is measured by its own bytes. The line `Packages:` counts it as neither kind.

With `--unit`:
- It takes just `K`, `M` or `G`, in capitals. Every size in the tables and in the sentence on savings is then in KiB, MiB or GiB, with one decimal. Counts and percentages stay as they are.
- A size is rounded to the nearest tenth, with halves going up, except where that would break a rule above:
  - `repeated`, `shared` and `saves` are rounded down (rules 1, 5 and 10).
  - A folder's `remaining` is its printed `total` less its printed `repeated` (rule 2). If that would be a tenth or more too high, its `total` is rounded down (rule 13).
  - The `total` of a file that's wholly repeated is rounded down, to match its `repeated` (rules 2 and 7).
- The columns of sizes are nine characters wide, or as wide as the widest size that's printed.
