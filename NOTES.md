# Notes

## Open questions
- **Should damage that no crash can cause be repaired?** SPEC.md only speaks of crashes. A rotted or wiped block is reported and not repaired, except that recovery rebuilds a dirty chunk's free map. If recovery meets other damage, the mount fails, and goes on failing. So one rotted slot, even an unused one, and then a crash put the whole volume out of reach. The alternative is to mount anyway, and refuse only that chunk.

## Rules that must always hold
1. A chunk is marked dirty on disk before anything in it changes.
2. Recovery reads only the flags, the dirty chunks and the far ends of their crossings, so it takes no longer on a larger disk.
3. A growing file stays in its current chunk while that chunk has room.
4. Every crossing points both ways, even after a crash.
5. A crash never loses what I synced, and never leaves a name or a file's size half changed.
6. My file never shows another file's bytes, and no space is lost.
7. A call that's refused changes nothing.

## Other rules
- Each chunk's dirty flag is a bit in a table at the front of the disk, and the first block says which blocks of that table have a flag set.
- Recovery undoes everything since the last sync.
- "Room" for a growing file is a free block, and somewhere to list it. A file whose record is full of scattered runs needs a second record, so it leaves a chunk that has free blocks but no free record.
- A file whose records were all wiped in a dirty chunk may be dropped with no warning.
- A volume can run out of records while it has free blocks.
- The volume keeps no count of its free blocks, so a write that's too large may visit every chunk before it's refused.
- A path begins with `/`. Extra slashes are ignored, and NUL, `.` and `..` are refused. Names are compared byte by byte.
- The format limits a name to 226 bytes, and a volume to 15,224,832 chunks. What's left of a disk after its last whole chunk is unused.
- A file takes two records, and each further name or continuation takes one. Running out of records or of blocks is `no_space`.
- Removing, renaming within a directory and renaming over another name all work on a full volume.
- Renaming one name of a file to another name of the same file does nothing, as in POSIX. A directory can't have a second name.
- Files have no holes: a gap takes real blocks of zeros. They have no owners, permissions or times either.
- Freed blocks aren't reused until a sync. So if there are any, a file that's about to leave its chunk syncs the earlier calls first.
- If synced bytes were cut off in the middle of a block, a file that grows again syncs the earlier calls first.
- Dropping a Volume doesn't sync it.
- If a device failure or damage cuts a change or a sync short, every later call fails with `needs_mount`. A sync that failed may still have been committed, as a whole.
- A free map with a block of zeros is checked against its chunk's records before it's used, and is `damaged_chunk` if they disagree. So the first use of a chunk reads all of its records, and its first sync writes its whole map.
- A volume whose root block is rotted or wiped is `damaged_flags`. It only looks `not_formatted` if its second block is lost too.
- Files' bytes have no checksums. A chunk whose records and map were all wiped to zeros looks unused, and only the records that point into it show the damage, even once it's used again.
- A name that isn't in its file's chunk is checked against the names between them when it's first used. Damage to one of those makes it `damaged_chunk` too.
