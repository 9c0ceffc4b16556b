# Notes

## Rules that must always hold
1. Savings are never overstated. A byte counts as repeated, or a file as a copy, only after all of it was compared directly with an earlier one. Each byte counts once, and the first copy never counts. A file never saves more than those repeats, or than the disk that storing only its remaining bytes would free.
2. Repeated and remaining bytes add up to the total, for every file, every folder and the whole store.
3. The index stays within the memory that I gave it. When it fills, it samples more sparsely, and it forgets nothing that the sparser sample includes.
4. Of the earlier stretches that the index points to, the one that shares the most samples is always compared. Only the samples that still point to a stretch count.
5. A file's relative is another, earlier file, which really holds the bytes that they're said to share.
6. My documents are only read, and nothing is written to disk. If one can't be read, I'm told.
7. An exact copy of an earlier file is always wholly repeated, and its relative is identical to it.
8. With `--unpack`, rules 1 to 7 hold of the files' content, and the memory stays within what README.md says.
9. A package is either unpacked whole, with every size and checksum right, or measured as stored, and I'm told. No package, however it's made, stops the run.
10. Another ZIP joined after a sound package's end, within limit 11 in README.md, never changes that package's content or keeps it from being unpacked.
11. `--unit` changes only how sizes are printed, and each is less than a tenth of the unit away from the exact size. The lines and their order, the relatives, the percentages, the messages and the exit code are the same as without it.
12. Adding or removing one row in a long list leaves at least 95% of it repeated, however few different rows it has. Limit 3 in README.md says which lists those are.

## Other rules
- "Earlier" goes by modification time, and then by path. So a store that was copied without its times gets the copy's order.
- A file that's empty, or that can't be read in full, is neither a copy nor the original of one.
- Unless a file is a copy, its "closest" relative is the earlier file in which the most of its bytes were confirmed, and the later one on a tie.
- Only whole chunks count as repeated, so a small edit leaves a few hundred bytes around it as remaining, or a few thousand in a list that has few different rows. Nothing is deducted for the records that a store without repeats would need.
- A repeat is charged to the later copy's folder, wherever the first copy is.
- Symbolic links below the folder, pipes and devices are left out. Hidden files are included.
- If a file can't be read, or has changed since the listing when it's read, it's named on standard error. It stays in the total, and what wasn't read counts as remaining. A folder that can't be listed is named too, and its contents are in no total. The same goes for a name that's in its folder but can't be looked up, as when it has just been renamed or removed.
- A change after a file's last read isn't noticed, and nor is a move into a folder that was already listed.
- A stretch with fewer than 64 different chunks is sampled 2 to 8 times as densely as the report's rate, so that short forms are found.
- Files and folders are printed in order of path. In a path, `\xNN` stands for a byte that isn't UTF-8 (as in a GBK name), or that's part of a control character, `<` or `\`.
- The columns of sizes are nine characters wide, or as wide as the widest size that's printed.
- `--unit` only takes its letter as a capital.
- A store of more than 2^32 - 1 stretches, which is about a petabyte of content, is refused.

With `--unpack`:
- Parts that have the same name are joined in the directory's order.
- A package ends with the first end record that comes right after its directory, and isn't inside a part of a later one. So a damaged package is refused for its own flaw, whatever is joined after it.
- A size or a checksum has to be right in a part's own header and its data descriptor, as well as in the directory. A header may leave them as zeros if a descriptor follows, and either may have ZIP64's wider sizes. A deflated part has to end in its last packed byte.
- A package is damaged if its parts' headers, packed bytes or descriptors overlap, with each other or with the directory. There may be gaps between them. A part's name and method are taken from the directory alone.
- Checksums are only checked the first time that a package is read. One that later fails to unpack counts as changed, even if it has kept its size and time.
- The time goes by the size of the packages and of their content, however many revisions there are and however a part is divided into deflate blocks. Limit 14 in README.md gives the exception.
- A file that can't be read while it's checked for a package is named as unreadable, and is measured by its own bytes. The line `Packages:` counts it as neither kind.
