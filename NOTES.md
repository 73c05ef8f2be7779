# Notes

## Open questions
None.

## Rules that must always hold
1. A chunk is marked dirty on disk before anything in it changes.
2. Recovery reads only the flags, the dirty chunks and the far ends of their crossings, so it takes no longer on a larger disk.
3. A growing file stays in its current chunk while that chunk has room.
4. Every crossing points both ways, even after a crash.
5. A crash never loses what I synced, and never leaves a name or a file's size half changed.
6. My file never shows another file's bytes, and no space is lost, except what recovery holds back in a damaged chunk.
7. A call that's refused changes nothing.
8. Damage inside a chunk never stops the volume from mounting. Nor do damaged flags, which never lose what I synced either.
9. Even in a damaged chunk, what a crash undid never comes back.
10. A repair loses only what the lost records held. Every other name and byte is at its old path, or at or under one that the report gives.
11. No repaired file shows bytes that weren't its own, or a change that a crash undid. One limit bends this: if a wiped chunk is used again and a new file there then loses a name, a name from before the wipe that leads to the same slot may be given to that file. The same goes for a directory's parts.
12. If the power fails during a repair, all of it happened or none, and repairing again leaves the same files.
13. Once the sync after a shred has returned, the file's bytes are gone from the disk for good.
14. A shred never touches another file's bytes, even one that's given the same blocks next. One limit bends this: a shred doesn't check that no other record lists the file's blocks, just as a write doesn't. So if a record or a map that's wrong with a good checksum has made two files share a block, a shred of one wipes it for both. `check_all` finds that.
15. Filling a volume, or first using its directories, takes time in proportion to its files.

## Other rules
- Each chunk's dirty flag is a bit in a table at the front of the disk, and the first block says which blocks of that table have a flag set.
- A block of flags with a good checksum still counts as damaged if it has no flag, or has one for a chunk that the volume doesn't have. A mount writes a damaged block again, and doesn't count that in `blocks_repaired`.
- Recovery undoes everything since the last sync.
- "Room" for a growing file is a free block, and somewhere to list it. A file whose record is full of scattered runs needs a second record, so it leaves a chunk that has free blocks but no free record.
- Damage that no crash can cause is reported, and only a repair mends a bad record or throws it away. Recovery only rebuilds a dirty chunk's free map. A call that would work with the same damage and no crash works after one too, with README.md's two exceptions.
- If a dirty chunk has a bad slot in use, a pointer to a slot with no record, or records that disagree, recovery holds back all of its free blocks. If such a chunk has no record left and its map is blank or bad, as when a slot rots in a chunk that was never used, its slots are held back too.
- A mount's report has a chunk whose map was rotted or wiped, though it rebuilds that. A far end that's unreadable or has no record counts against its own chunk, and one that doesn't point back counts against the dirty chunk.
- Blocks that were held back stay so until their chunk is repaired, or recovered again without that damage, and until then `check_all` reports the chunk.
- Recovery leaves a bad slot alone, so it can't undo one that a crash caught mid-sync. If that slot can later be read again, it shows its unsynced version. A repair clears it for good.
- A bad slot's chunk isn't closed to new names. Until a repair, a call that's given a rotted unused slot fails as damaged, and doesn't try another, and a name that's put in a chunk with a bad slot in use makes its directory fail from the next mount on. Placement takes a chunk whose blocks are held back only as a last resort.
- To recovery, a wiped slot isn't one that can't be read. It counts as in use if a record in its own chunk points to it, or if one in another dirty chunk does and the map says so or is bad. So a wiped name whose neighbors are all in other chunks may be dropped.
- A file whose records were all wiped in a dirty chunk may be dropped with no warning.
- A volume can run out of records while it has free blocks.
- The volume keeps no count of its free blocks, so a write that's too large may visit every chunk before it's refused.
- A path begins with `/`. Extra slashes are ignored, and NUL, `.` and `..` are refused. Names are compared byte by byte.
- The format limits a name to 226 bytes, and a volume to 15,224,832 chunks. What's left of a disk after its last whole chunk is unused.
- A file takes two records, and each further name or continuation takes one. Running out of records or of blocks is `no_space`.
- Removing, shredding, renaming within a directory and renaming over another name all work on a full volume.
- Renaming one name of a file to another name of the same file does nothing, as in POSIX. A directory can't have a second name.
- Files have no holes: a gap takes real blocks of zeros. They have no owners, permissions or times either.
- Freed blocks aren't reused until a sync. So if there are any, a file that's about to leave its chunk syncs the earlier calls first.
- If synced bytes were cut off in the middle of a block, a file that grows again syncs the earlier calls first.
- Dropping a Volume doesn't sync it.
- If a device failure or damage cuts a change or a sync short, every later call fails with `needs_mount`. A sync that failed may still have been committed, as a whole.
- A free map with a block of zeros is checked against its chunk's records before it's used, and is `damaged_chunk` if they disagree. So the first use of a chunk reads all of its records, and its first sync writes its whole map.
- A volume whose root block is rotted or wiped is `damaged_flags`. It only looks `not_formatted` if its second block is lost too.
- Files' bytes have no checksums. A chunk whose records and map were all wiped to zeros looks unused, and only the records that point into it show the damage, even once it's used again.
- A name that isn't in its file's chunk is checked against the names between them when it's first used. Damage to one of those makes it `damaged_chunk` too.
- To a repair, a chunk looks unused if the first block of its map is zeros. Chunk 0 is always in use.
- If a repair's new records need a chunk that looks unused, it reads that chunk's records and map first, since the map may have been wiped.
- A file whose lost first part held no bytes still becomes an empty file and counts as cut, and all of its bytes go in /lost+found.
- A repair that names a chunk which the volume doesn't have is `no_such_chunk`, and doesn't sync. One whose "+"s would make a name too long is `name_too_long`.
- A repair counts a pointer that isn't answered against the chunk that it leads into. A chunk whose map is wrong, as when blocks are held back, counts as damaged too.
- The names that led to one lost file become names of one empty file. A stretch in /lost+found doesn't count as cut, but a file's beginning that's put there can.
- A directory that lost its first part and its name is named in /lost+found for that part's slot, or for its first surviving part if another record has that slot.
- If /lost+found can't take every entry, it counts as any other directory, and isn't made. An entry then goes in the chunk where it begins if it can, in the directory there that's nearest the root, with found ones last. If no directory with a path reaches a free record, the root is continued in another chunk.
- A directory's continuation goes with its last name, in a repair too.
- A repair takes a forged record as lost if no volume could have it, such as a name that no path could spell. A directory's second part in one chunk goes in /lost+found as a directory.
- A shred of a file that has another name is `has_other_name`. A shred of any directory, even a full one or the root, is `is_a_directory`.
- A crash leaves a shredded file either whole, as it was synced, or gone. If it's gone, the mount finishes the wipe, and doesn't count that in `blocks_repaired`.
- A shred may also wipe blocks that the file let go of since the last sync.
