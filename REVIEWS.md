# Reviews

## 2027-01-09, after shredding was added
I found one bug, which is about time. Nothing that I tried lost data or gave a wrong answer, outside the gaps that README.md and NOTES.md name.

### Bug: the last creates on a volume each search every chunk, and take minutes together
**Input.** Format a volume, make /orders, and create /orders/0, /orders/1 and so on until `no_space`. There's no damage, crash or setting involved.

**The right answer.** Seconds at most, in proportion to the files. Each of these creates succeeds, and changes only a few chunks. README.md warns of a visit to every chunk only for a write that's too large and is refused.

**What it did.** Near the end, each create reads about as many free maps as the volume has chunks, and there's one such create for every two chunks. So twice the disk takes four times as long. The volume is right afterwards, and passes `check_all`.

| Shape | Chunks | The earlier files | The last files | Blocks that those read |
|-|-:|-|-|-:|
| 16 records, 100 blocks | 10,000 | 69,999 in 0.09 s | 5,000 in 15 s | 50 million |
| 16 records, 100 blocks | 20,000 | 139,999 in 0.19 s | 10,000 in 76 s | 200 million |
| The same, with "order n" appended to each | 40,000 (2.2 GiB) | 279,999 in 0.53 s | 20,000 in 283 s | 800 million |
| Default | 2,048 (132 GiB) | 4,192,255 in 4.4 s | 1,024 in 26 s | 71 million |
| Default | 4,096 (264 GiB) | 8,384,511 in 7.6 s | 2,048 in 105 s | 285 million |

### For the owner to decide
README.md or NOTES.md allows each of these. I ran each one, and each could hurt a user. Chunks have 16 records and 100 blocks unless it says otherwise, and "the shop" is the ticket's.

**A shred and a sync succeed, or seem to, and the bytes stay**
1. **After a crash.** Sync a file of one full block, append "card 4111", shred it, and lose power. The file comes back, so shred it again as README.md says, and sync. A block may still hold "card 4111", and no call can wipe it.
2. **After a repair.** In the shop, rot slot 0 of chunk 3. Shredding /orders/18 fails as damaged, and a repair cuts it to 0 bytes. The shred and a sync then succeed, and a block still holds "order 18".
3. **When a later call meets damage.** Shred /orders/18, and then shred a file that has a rotted record in another chunk. That fails and stops the volume, so the sync fails too. The next mount reports nothing, and order 18 is back. README.md's Shredding section only says that a power failure can undo a shred.
4. **When a slot is lost during the wipe.** Cut the power between a shred's commit and its wipe, and wipe the file's slot to zeros. The file is gone, its bytes stay, and neither the mount nor `check_all` reports anything.

**Files that can't be reached, or are wrong**

5. **A volume with no free record can be left with no way out.** Fill 20 chunks with 149 empty files in /orders, and rot one name (slot 2 of chunk 3). The repair fails with `no_space`. README.md says to remove files that still work, but none of the 149 can be read or removed.
6. **One flipped bit in the root block shuts the whole volume.** The mount fails with `damaged_flags`, and a repair needs a mounted volume.
7. **A synced file can vanish with no warning.** Wipe both records of /keep/a while its chunk is dirty. After the mount it's gone, no chunk is reported, and `check_all` passes.
8. **A repair can give an old name another file's bytes.** In a shop of 7 chunks, link /orders/18 as /logs/old, rename it to /orders/x18, sync, and wipe chunk 3. Add files to /logs until one lands there, sync, rot its name, and repair. /logs/old reads as that new file, and `cut` and `found` are empty.
9. **A lost write of a map is enough to make two files share a block,** which bears on the open question in NOTES.md. Append to /a and sync, and put the map's earlier block back. Mount, append to /b and shred it. /a then reads as zeros. The append had already overwritten it, so a check in the shred alone wouldn't save it.
10. **Damage to a file's bytes is never noticed.** With its data block wiped, a file reads as zeros and `check_all` passes.

**Space and time**

11. On four default chunks, 5,000 files that grow side by side meet `no_space` with 90,659 of the 524,288 blocks free.
12. On 16,384 default chunks, a resize that's one block too large takes 4 s and 850 MiB to be refused.

### What I tried and found sound
- 8,000 runs of 500 random calls against a model, on shapes from 3 to 4,096 records and 1 to 300 blocks, with about 80,000 power cuts and 165,000 shreds. Each run went on using the volume after its crashes, some of which came during recovery. Names, sizes, bytes and free blocks were right, and no shredded byte outlasted its commit.
- 30,000 runs that went on using a volume while slots and maps were rotted or wiped and whole chunks were wiped, with crashes, shreds and repairs in between. There was no panic, no file had a mix of two files' bytes, no create or shred changed another file, and no repair changed a file that could be read.
- Chunks of 65,536 records and of 2^30 blocks, filled with files, with a crash in a shred's sync and then a repair.

### What's called proved
In a copy, I made each of these slips. `stet prove` passed every time, and the tests caught each one. README.md now says that these are only tested.
- `Chunks.write`, or `Chunks.read`, ignores which block of the chunk it's asked for.
- `Chunks.commit_keeping_flags` doesn't flush the root block, so a wipe could reach the disk before the removal does.
- `slots.mark_shredded` also changes the size in the slot's old record.

## 2027-01-09, a second look at the same code
I looked where the review above didn't: files with many names, many directories on a large volume, and a device that fails with the power on. I found two bugs. Chunks have 16 records and 100 blocks unless it says otherwise.

### Bug 1: a repair empties a file that could be read, when only two of its other names were lost
It takes two damaged slots and a crash, so it's rare.

**Input.** On 20 chunks:
1. Create /f and append "one sled". Create /0 to /4, make the directory /d, and link /0 as /x. Chunk 0 is now full.
2. Link /f as /d/a, remove /x, link /f as /b, link /f as /d/c, and sync.
3. Append to /0 and crash. Wipe slot 15 of chunk 0, which is the name /b, and mount.
4. Link /0 as /x, and sync.
5. Rot slot 2 of chunk 1, which is the name /d/c, and mount. /f still reads "one sled".
6. Repair.

**The right answer.** /f and /d/a read "one sled", and `cut` and `found` are empty. Only two names were lost, and README.md says that a file which loses a name "keeps its other names". No chunk was wiped, so the limit on a reused chunk doesn't apply. The repair does give this answer if step 4's link, which is of another file, is left out.

**What it did.** /f and /d/a are now an empty file, and the bytes are in /lost+found. It reported `cut: [/d/a to 0 bytes, /f to 0 bytes], found: ["/lost+found/0.1"]`.

### Bug 2: once files fill more than about 4,096 chunks, each directory's first use reads the volume again
**Input.** Format 1 TiB with the default shape, and make /store0 to /store99. For each n from 0 to 7,299,999, create the empty file `/store{n % 100}/{n}`. Sync, mount, and create one file in each store. There's no damage, crash or setting involved, and the volume is a quarter full.

**The right answer.** About 7 s, as with slightly fewer files. README.md says that after a mount the chunks are searched "once for all directories", and gives no limit on that.

**What it did.** Those first calls took up to a second for each directory, and together they read the volume's records many times over. That's a mount's first use of each directory, so it's just what the shop waits for after a crash. The jump comes between 4,094 chunks in use and 4,105.

| Directories | Files | Chunks in use | One create in each | Blocks read |
|-:|-:|-:|-:|-:|
| 100 | 7,000,000 | 4,019 | 6.5 s | 22 million |
| 100 | 7,300,000 | 4,191 | 78 s | 983 million |
| 500 | 6,200,000 | 4,021 | 6.3 s | 23 million |
| 500 | 6,400,000 | 4,151 | 400 s | 5,434 million |

### For the owner to decide
README.md or NOTES.md allows each of these, and the list above doesn't have them. I ran each one.

**Small damage that does a lot of harm**
1. **One create can spread damage to every path.** In the shop, rot slot 0 of chunk 6, which is order 39. /logs/day still reads. Create /new and sync, which both succeed. From the next mount until a repair, even listing / and reading /logs/day fail as damaged.
2. **A rotted slot that holds nothing stops the volume.** In the shop, rot slot 3 of chunk 6, append to /logs/day, and create /orders/40. The create fails, the sync fails with `needs_mount`, and the append is lost. The next mount reports no damage.
3. **One flipped bit in the dirty flags shuts the whole volume,** as one in the root block does. In the shop, append to an order and rot block 1. The mount fails with `damaged_flags`, so no repair can be run.
4. **One bad read during recovery can leave half of a change.** In the shop, remove /orders/18, and cut the power in the sync just before its commit. Let slot 2 of chunk 3 read wrongly during that mount alone. The removal was never committed, but order 18 loses its name, and a repair puts it in /lost+found.
5. **A name can vanish with no warning though its file is whole.** In step 3 of bug 1, /b is dropped, and the mount reports no damage.

**After a repair**

6. **A shred leaves the part of a file that's in /lost+found.** Sync /big with 250 blocks of "card 4111 ", rot slot 0 of chunk 1, and repair. Shredding /big and syncing succeed, and /lost+found/2.0 still has 25,600 of its bytes. The report doesn't say which file a stretch came from.
7. **An empty directory can become a file.** Make /inbox, sync, rot slot 1 of chunk 0, and repair. It's reported as cut to 0 bytes, and creating /inbox/a fails with `not_a_directory`.
8. **The report doesn't say that files are gone.** In the shop, wipe chunk 3 and repair. Seven orders are gone, and the report has only `damaged_chunks: [3]`.

**Time**

9. **The first call after a mount can read every record, however little recovery read.** With bug 2's 7,000,000 files, the first create reads 14.5 million blocks, in 1 s.
10. **Replacing a file is slow on a volume with no free block.** On 40,000 chunks full of 25-block files, removing a random one and writing it again, 2,000 times, takes 9 s, and half as long on half as many chunks. With a thousandth of the blocks free, it takes 0.08 s.

### What I tried and found sound
- 30,000 runs of 400 random calls against a model, through the installed package, on a device that fails with the power on. A failed write landed in part, a failed read left junk, and a failed flush might still have worked. There were about 670,000 such failures, some during mounts, and 750,000 remounts, with and without a crash. The runs had 226-byte, accented and odd names, extra slashes, shreds, repairs of a sound volume, and `sync_after_chunks` from 0 to 1,000. No synced change was lost, no call was half made, and no damage was reported. No shredded byte outlasted its sync, among the files that had never been cut short or been through a remount.
- Times at 100,000 and at 400,000, which stayed in proportion: links to one file, directories that are made, renamed and removed, saving by rename, cutting and growing a file, a tree that deep and its repair, and a repair with damage in every other chunk that's in use.
