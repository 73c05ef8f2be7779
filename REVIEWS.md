# Reviews

## 2027-01-09, after shredding was added
I found one bug, which is about time. Nothing that I tried lost data or gave a wrong answer, outside the gaps that README.md and NOTES.md name.

### Bug: the last creates on a volume each search every chunk, and take minutes together
**Input.** Format a volume, make /orders, and create /orders/0, /orders/1 and so on until `no_space`. There's no damage, crash or setting involved.

**The right answer.** Seconds at most, in proportion to the files. Each of these creates succeeds, and changes only a few chunks. README.md warns of a visit to every chunk only for a write that's too large and is refused.

**What it did.** Near the end, each create reads about as many free maps as the volume has chunks, and there's one such create for every two chunks. So twice the disk takes four times as long. The volume is right afterwards, and passes `check_all`.

| Shape | Chunks | The earlier files | The last files | Blocks that those read |
|-|-:|-|-|-:|
| 16 records, 100 blocks | 10,000 | 69,999 in 0.09 s | 5,000 in 15 s | 50 million |
| 16 records, 100 blocks | 20,000 | 139,999 in 0.19 s | 10,000 in 76 s | 200 million |
| The same, with "order n" appended to each | 40,000 (2.2 GiB) | 279,999 in 0.53 s | 20,000 in 283 s | 800 million |
| Default | 2,048 (132 GiB) | 4,192,255 in 4.4 s | 1,024 in 26 s | 71 million |
| Default | 4,096 (264 GiB) | 8,384,511 in 7.6 s | 2,048 in 105 s | 285 million |

### For the owner to decide
README.md or NOTES.md allows each of these. I ran each one, and each could hurt a user. Chunks have 16 records and 100 blocks unless it says otherwise, and "the shop" is the ticket's.

**A shred and a sync succeed, or seem to, and the bytes stay**
1. **After a crash.** Sync a file of one full block, append "card 4111", shred it, and lose power. The file comes back, so shred it again as README.md says, and sync. A block may still hold "card 4111", and no call can wipe it.
2. **After a repair.** In the shop, rot slot 0 of chunk 3. Shredding /orders/18 fails as damaged, and a repair cuts it to 0 bytes. The shred and a sync then succeed, and a block still holds "order 18".
3. **When a later call meets damage.** Shred /orders/18, and then shred a file that has a rotted record in another chunk. That fails and stops the volume, so the sync fails too. The next mount reports nothing, and order 18 is back. README.md's Shredding section only says that a power failure can undo a shred.
4. **When a slot is lost during the wipe.** Cut the power between a shred's commit and its wipe, and wipe the file's slot to zeros. The file is gone, its bytes stay, and neither the mount nor `check_all` reports anything.

**Files that can't be reached, or are wrong**

5. **A volume with no free record can be left with no way out.** Fill 20 chunks with 149 empty files in /orders, and rot one name (slot 2 of chunk 3). The repair fails with `no_space`. README.md says to remove files that still work, but none of the 149 can be read or removed.
6. **One flipped bit in the root block shuts the whole volume.** The mount fails with `damaged_flags`, and a repair needs a mounted volume.
7. **A synced file can vanish with no warning.** Wipe both records of /keep/a while its chunk is dirty. After the mount it's gone, no chunk is reported, and `check_all` passes.
8. **A repair can give an old name another file's bytes.** In a shop of 7 chunks, link /orders/18 as /logs/old, rename it to /orders/x18, sync, and wipe chunk 3. Add files to /logs until one lands there, sync, rot its name, and repair. /logs/old reads as that new file, and `cut` and `found` are empty.
9. **A lost write of a map is enough to make two files share a block,** which bears on the open question in NOTES.md. Append to /a and sync, and put the map's earlier block back. Mount, append to /b and shred it. /a then reads as zeros. The append had already overwritten it, so a check in the shred alone wouldn't save it.
10. **Damage to a file's bytes is never noticed.** With its data block wiped, a file reads as zeros and `check_all` passes.

**Space and time**

11. On four default chunks, 5,000 files that grow side by side meet `no_space` with 90,659 of the 524,288 blocks free.
12. On 16,384 default chunks, a resize that's one block too large takes 4 s and 850 MiB to be refused.

### What I tried and found sound
- 8,000 runs of 500 random calls against a model, on shapes from 3 to 4,096 records and 1 to 300 blocks, with about 80,000 power cuts and 165,000 shreds. Each run went on using the volume after its crashes, some of which came during recovery. Names, sizes, bytes and free blocks were right, and no shredded byte outlasted its commit.
- 30,000 runs that went on using a volume while slots and maps were rotted or wiped and whole chunks were wiped, with crashes, shreds and repairs in between. There was no panic, no file had a mix of two files' bytes, no create or shred changed another file, and no repair changed a file that could be read.
- Chunks of 65,536 records and of 2^30 blocks, filled with files, with a crash in a shred's sync and then a repair.

### What's called proved
In a copy, I made each of these slips. `stet prove` passed every time, and the tests caught each one. README.md now says that these are only tested.
- `Chunks.write`, or `Chunks.read`, ignores which block of the chunk it's asked for.
- `Chunks.commit_keeping_flags` doesn't flush the root block, so a wipe could reach the disk before the removal does.
- `slots.mark_shredded` also changes the size in the slot's old record.
