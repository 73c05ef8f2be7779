# Notes

## Open questions
- **Where does a chunk's dirty flag live?** If it sat inside the chunk, reading the flags would take longer on a larger disk, which SPEC.md rules out. So each chunk's flag is a bit in a table at the front of the disk, and the first block says which blocks of that table have a flag set.
- **What should recovery do with a half-made change?** SPEC.md doesn't say. It undoes it, so that the volume is as it was at the last sync.
- **What is "room" for a growing file?** A free block, and somewhere to list it. A file whose record is full of scattered runs needs a second record, so it leaves a chunk that has free blocks but no free record.
- **Should damage that no crash can cause be repaired?** SPEC.md only speaks of crashes. A rotted block is reported and not repaired. If recovery meets it, the mount fails.

## Rules that must always hold
1. A chunk is marked dirty on disk before anything in it changes.
2. Recovery reads only the flags, the dirty chunks and the far ends of their crossings, so it takes no longer on a larger disk.
3. A growing file stays in its current chunk while that chunk has room.
4. Every crossing points both ways, even after a crash.
5. A crash never loses what I synced, and never leaves a name or a file's size half changed.
6. My file never shows another file's bytes, and no space is lost.
7. A call that's refused changes nothing.
