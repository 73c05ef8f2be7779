# Notes
README.md explains the words that are used here.

## Open questions
None.

## Rules that must always hold
1. A chunk is marked dirty on disk before anything in it changes.
2. Recovery reads only the flags, the dirty chunks and the far ends of their crossings, so it takes no longer on a larger disk.
3. A growing file stays in its current chunk while that chunk has room, which is a free block and a record to list it in.
4. Every crossing points both ways, even after a crash.
5. A crash never loses what I synced, and never leaves a name or a file's size half changed. What it undid never comes back, even in a damaged chunk or after a repair.
6. My file never shows another file's bytes, even after a repair. README.md's limit on a zeroed chunk that's used again bends this.
7. No space is lost, except what recovery holds back in a damaged chunk.
8. A call that's refused changes nothing.
9. Damage inside a chunk never stops the volume from mounting. Nor do damaged flags, which never lose what I synced either.
10. A repair loses only what the lost records held. Every other name and byte is at its old path, or at or under one that the report gives.
11. If the power fails during a repair, all of it happened or none, and repairing again leaves the same files.
12. Once the sync after a shred has returned, the file's bytes are gone from the disk for good.
13. A shred never touches another file's bytes, even one that's given the same blocks next. README.md's limit on a block that two files share bends this.
14. Filling a volume, or first using its directories, takes time in proportion to its files.

## Other rules
**Names and files**
- A path begins with `/`. Extra slashes are ignored, and NUL, `.` and `..` are refused. Names are compared byte by byte.
- The format limits a name to 226 bytes, and a volume to 15,224,832 chunks. What's left of a disk after its last whole chunk is unused.
- Renaming one name of a file to another name of the same file does nothing, as in POSIX. A directory can't have a second name.
- Files have no holes: a gap takes real blocks of zeros. They have no owners, permissions or times either.
- Removing, shredding, renaming within a directory and renaming over another name all work on a full volume.
- A new link goes in its file's chunk if it can. New files leave a chunk's last eighth free if they can, for those already there to grow into, and take a chunk whose blocks are held back only as a last resort.
- A directory's part goes with its last name, in a repair too, unless it's the first part.
- A shred may also wipe blocks that the file let go of since the last sync.

**Syncs**
- Nothing that was freed or cut off is overwritten until a sync. So a file syncs the earlier calls first if it's about to leave its chunk while there are freed blocks, or if it grows again after synced bytes were cut off in the middle of a block.
- A sync that failed may still have been committed, as a whole.

**Meeting damage**
- A volume whose root block is damaged only looks `not_formatted` if its second block is lost too.
- A free map with a block of zeros is `damaged_chunk` if its chunk's records disagree with it. So the first use of a chunk reads all of its records, and its first sync writes its whole map.
- A chunk whose records and map were all zeroed looks unused. Only the records that point into it show the damage, even once it's used again.
- A name that isn't in its file's chunk is checked against the names between them when it's first used. Damage to one of those makes it `damaged_chunk` too.
- A bad slot's chunk isn't closed to new names. Until a repair, a call that's given a rotted unused slot fails as damaged, and doesn't try another. A name that's put in a chunk with a bad slot in use makes its directory fail from the next mount on.

**Recovery**
- A block of flags with a good checksum still counts as damaged if it has no flag, or has one for a chunk that the volume doesn't have. A mount writes a damaged block again, and lists its chunks as damaged only if they are.
- `blocks_repaired` counts neither that block nor those of a shred that the mount finishes.
- A mount reports a chunk whose map was rotted or zeroed, though it rebuilds that. A far end that can't be read or has no record counts against its own chunk, and one that doesn't point back counts against the dirty chunk.
- Recovery holds back all of a dirty chunk's free blocks if it has a bad slot in use, a pointer to a slot with no record, or records that disagree. It holds back the slots too if no record is left and the map is zeros or bad. That lasts until the chunk is repaired, or recovered again without the damage, and until then `check_all` reports it.
- To recovery, a zeroed slot isn't one that can't be read. It counts as in use if a record in its own chunk points to it, or if one in another dirty chunk does and the map says so or is bad. So a zeroed name whose neighbors are all in other chunks may be dropped.

**Repairs**
- To a repair, a chunk looks unused if the first block of its map is zeros, which costs one read. Chunk 0 is always in use. If new records need a chunk that looks unused, its records and map are read first.
- Naming a chunk that the volume doesn't have is `no_such_chunk`, and doesn't sync.
- What's contradicted counts as lost. A pointer that isn't answered leads to a lost record, and any new record in that slot is left alone. Two parts that list one block are both lost. So are two equal names in a directory, two names of one directory, a name that puts a directory inside itself, and a record that no volume could have, such as a name that no path could spell.
- A pointer that isn't answered counts against the chunk that it leads into. A chunk whose map is wrong, as when blocks are held back, counts as damaged too.
- A file that has lost only names keeps its bytes under each name that could read them. Names that are joined to each other stay with their file if any of them is in the chunk where the file begins. If none is, they become one empty file if they point to a slot in that chunk which now has another record, unless the file's own records point to that slot too.
- The names that led to one lost file become names of one empty file, which counts as cut. That holds even if its lost first part had no bytes, and all of its bytes then go in /lost+found. A stretch that's put there doesn't count as cut, but a file's beginning can.
- A directory that lost its first part and its name is named for that part's slot, or for its first surviving part if another record has that slot. A directory's second part in one chunk is found as a directory.
- /lost+found is an ordinary directory, and making it takes two records. A "+" is added to its name, or to an entry's, until that will do. If that makes it too long, the repair is `name_too_long`.
- If /lost+found can't take every entry, it counts as any other directory, and isn't made. An entry then goes in the chunk where it begins if it can, in the directory there that's nearest the root, with found ones last, and never inside itself. If no directory with a path reaches a free record, the root is continued in another chunk.
