# chunkfs
A file system on a simulated disk, which recovers from a crash by checking only the chunks that were being changed. It has directories, files, hard links and renames.

Add it with `stet add PATH_TO_THIS_FOLDER shop/chunkfs`, and then:

```stet
import shop/chunkfs { Volume }
import shop/chunkfs/device { Device, SimulatedDisk, block_size }

fn main() {
  var disk = SimulatedDisk((1 << 40) / block_size)  // Only what's written of this TiB takes memory.
  with Device = edit disk {
    var volume = Volume.format()
    volume.create("/sales")
    volume.append("/sales", "one sled")
    volume.sync()
    volume.append("/sales", ", never synced")
  }

  disk.crash(seed: 1)
  with Device = edit disk {
    var volume = Volume.mount()
    Console.print("checked chunks {volume.recovery.dirty_chunks}")  // checked chunks [0]
    Console.print(volume.read("/sales").utf8_lossy())  // one sled
  }
}
```

demo/ cuts the power in the middle of a sync: `stet build demo/main.stet -o tmp/demo && tmp/demo`. bench/main.stet and bench/peak_day.stet build the same way.

| Call | What it does |
|-|-|
| `Volume.format(shape)` | Erases the disk and makes a volume. By default a chunk holds 64 MiB, in up to about 2,000 files |
| `Volume.mount()` | Opens the volume, and recovers it if it needs that. `volume.recovery` says what was done, and can be printed |
| `create`, `make_directory`, `link`, `rename`, `remove` | Change names |
| `shred(path)` | Removes a file, and wipes its blocks by the next sync |
| `read`, `write`, `append`, `resize` | Read and change a file's bytes |
| `list`, `info`, `chunks_of` | Give a directory's names, a file's size, and the chunks that either is in |
| `sync()` | Makes everything so far safe, and every chunk clean |
| `check_all()` | Checks the whole volume, which a crash never calls for |
| `repair(suspects)`, `preview_repair(suspects)` | Mend a damaged volume, or only say what that would do |

Calls fail with a `Problem`. A crash returns the volume to its last sync, except that bytes which were overwritten in place may be old or new. The volume also syncs by itself, between calls: once 16 chunks have changes (`sync_after_chunks`), and when a growing file could use space that was freed since the last sync. A `SimulatedDisk` can lose power after any write (`cut_power_after`), and counts its reads and writes. NOTES.md has the finer rules.

## Shredding
```stet
volume.shred("/orders/18")
volume.sync()  // The order's bytes are now gone from the disk.
```

`remove`, `resize` and `rename` leave a file's old bytes in the free blocks. `shred` removes a file as `remove` does, and by the time the next sync returns, whether you called it or the volume did, each of the file's data blocks is all zeros, unless a new file has been given it since. It syncs no more often than `remove`, reads no file's bytes, and works on a full volume. A file that has another name is refused with `has_other_name`, and any directory with `is_a_directory`.

**Only the blocks that the file has when it's shredded are covered. Its name, and blocks that it let go of earlier, may stay on the disk.** So shred a file before you cut it short or rename another over it.

If the power fails before that sync returns, the next mount leaves one of two things. Either the shred is undone and the file is as it was last synced, so shred it again, or the file is gone and wiped. A crash that undoes an append, or a file that was never synced, makes it let go of those blocks too.

## Damage
Damage inside a chunk or in the dirty flags never fails a mount. Only a damaged root block and a failing device do. `volume.recovery.damaged_chunks` lists the chunks where the mount met damage, which it only looks for in the dirty chunks and at their far ends. Recovery undoes the unsynced changes in a damaged chunk as in any other, but it repairs no bad record and throws nothing away because of one. A call that needs a bad record fails with `damaged_chunk`, and `check_all` goes on reporting it until you run a repair.

A rotted or wiped block of flags that the mount needs counts as flagging every chunk that it covers, which is up to 4,032. Recovery checks them all and lists them in `dirty_chunks`, but in `damaged_chunks` only if they are. Later mounts are as usual.

A call that would work with the same damage and no crash works after a crash too, on what was synced. There are two exceptions:
- **A slot that can't be read counts as in use** if its chunk's free map says so or is bad itself, or if a record that recovery checks points to it. Otherwise it counts as unused. A bad slot in use could be anyone's name, so each directory that reaches that chunk fails as damaged.
- **Space that recovery can't be sure is free isn't given out.** A bad record could list any block of its chunk, so that chunk's free blocks no longer count as room, and new files and growth go elsewhere.

A repair ends both. Use that, and don't mend a slot by hand: recovery can't roll back a slot that it can't read, so a mended one may show a change that was never synced.

## Repair
```stet
var volume = Volume.mount()
Console.print("{volume.repair(volume.recovery.damaged_chunks)}")
// Repair { damaged_chunks: [1], cut: [/big to 51200 bytes], found: ["/lost+found/2.0"] }
```

`repair` syncs, and then mends all damage in the chunks that you name, in those that are in use, and in any that their records point into. The volume can be used at once, and a crash leaves all of the repair or none. `preview_repair` gives the same report or refusal, and writes nothing after its sync. If damage has already cut a change short, mount again first.

You needn't name any chunk. But one that looks unused costs a single read and isn't checked, so if `check_all` still reports a chunk, repair again and name it.

The report has three sorted lists: `damaged_chunks`, each `path` of a file that was `cut` with its new `size`, and the paths that were `found`, which are in /lost+found if there's room for it. A record is lost if its slot can't be read, or is wiped though a record points to it.

| What was lost | What a repair does |
|-|-|
| A name | Its file or directory keeps its other names. With none left, it goes in /lost+found |
| A part of a directory | The directory keeps every readable name. If no record shows whose part it was, its names go in /lost+found as one directory |
| A part of a file | The file is cut there, and each later unbroken stretch becomes a file in /lost+found |
| The record that a name leads to | The name becomes an empty file, unless something shows that it was a directory |

Bad slots and maps are cleared, and all other space that no record holds is free again. /lost+found is an ordinary directory, and an entry is named for the chunk and slot where it begins. A "+" is added to either name until it will do.

With too few free records for /lost+found, each entry goes instead in an existing directory where there's room for it, never inside itself. It's named in the same way, as in /orders/3.0, and `found` gives its path. That may be any directory, even one that was found itself, so go through `found` and move each entry to where it belongs.

**Where readable records contradict each other, what's contradicted counts as lost.** So a pointer that isn't answered leads to a lost record, as when a wiped chunk was used again, and the new record in that slot is left alone. Two parts that list one block are both lost. So are two equal names in a directory, two names of one directory, and a name that puts a directory inside itself.

A file that has lost only names keeps its bytes under each name that could read them, and under each name that's still joined to such a one. Its other names keep them too, with one limit below.

## Limits
- **A damaged root block fails the mount** with `damaged_flags`, so no file can be read and no repair can be run. It's the disk's first block, and there's no copy of it. Keep a backup elsewhere.
- **A file whose records were all wiped in a dirty chunk may be dropped with no warning,** since it looks like one that was never synced. A chunk whose flag is in a damaged block counts as dirty for this too. Sync often, or lower `sync_after_chunks`, so that few chunks are dirty. After a crash, compare the files that matter with a list or a backup that's kept elsewhere.
- **A repair may give an old name to a new file.** If a wiped chunk is used again, and a new file there then loses a name, a name from before the wipe that leads to the same slot can look just like one of that file's own. It then shows that file's bytes, and a write or a shred through it reaches them. The same goes for a directory's parts. Repair a wiped chunk before you write more, or else check the paths that led into it against a backup.
- **A repair may empty a name that was cut off from its file.** It goes by one rule. Names that are joined to each other stay with their file if any of them is in the chunk where the file begins. If none is, they become one empty file if they point to a slot in that chunk which now has another record, unless the file's own records point to that slot too. They look just like names from before a wipe, and couldn't be read before the repair. It takes two lost names, one of them dropped by recovery. The report has the emptied names as cut, and the bytes stay under the file's other names, or are found.
- **A shred goes by the file's own records.** If the power fails in the middle of a wipe, and one of those slots is then damaged too, its blocks may keep their bytes, and the same goes for a chunk with two records that list one block. The mount reports such a chunk, unless the slot was wiped to zeros. A shred doesn't check that no other record lists its blocks, so if a wrong record or map has made two files share one, it wipes that for both. `check_all` finds that, so if it reports a chunk, repair it before you shred there.
- **A volume can run out of records while it has free blocks.** A file takes two records, and more if it's scattered: 5,000 files that grow side by side on four chunks meet `no_space` with a sixth of the blocks free. `check_all` counts both. Remove files or links to free some, `resize` a file to its full size before you fill it, or format with more `records` in the `Shape`.
- **A write that's too large may visit every chunk before it's refused,** since the volume keeps no count of its free blocks. If a large disk is nearly full, take `free_blocks` from `check_all` at a quiet time, keep your own count from there, and don't try a write that won't fit.
- **A repair needs free records for its new names,** though no free blocks. Each entry takes one, and its directory takes one more in a chunk that it doesn't reach yet. Making /lost+found takes two, but a repair can do without it. A name that leads to a lost record takes one for its empty file. The slots of lost records count as free, so a lost name always makes room for its own entry. If the entries fit nowhere, the repair fails with `no_space` and changes nothing, so remove some files or links that still work, and try again.
- **A full volume can be left with no way out.** That's when a repair is refused, as it may be if a file loses a part and its later bytes need a name, and the damage also stops you from removing enough. A slot in use that can't be read fails every directory that reaches its chunk, and so every path if the root is one of them. Only a format ends that, so keep some records free.

## How it works
    disk:   root block | dirty flags | chunk 0 | chunk 1 | …
    chunk:  records | data blocks | free map
    file:   name <-> … <-> name <-> head <-> continuation <-> …

- **Crossings.** A file's names and parts are one chain of records that point both ways, and two neighbors in different chunks make a crossing. Nothing else in a chunk depends on another chunk.
- **Placement.** A new file goes with its directory, and a new link with its file. New files leave a chunk's last eighth free if they can, for those already there to grow into. A chunk that's found short of room is skipped until it gains some, so filling a volume takes time in proportion to its files. That's only kept in memory, so on a nearly full volume one call after each mount may visit every chunk.
- **Syncing.** A changed record keeps its old version beside the new one. One write of the root block then commits them all and clears the flags.
- **Recovery.** The root block says which blocks of flags to read. In each dirty chunk, recovery rolls back the uncommitted records, checks each record against its neighbors, and rebuilds the free map. It reads them all before it writes any, since one may show that another's bad slot is in use.
- **Repair.** It's worked out in memory from the readable records, in src/repair/. They're written as one commit that leaves their chunks flagged, and recovery then rebuilds the maps. Until that commit, a bad slot's old version is one that can't be read.
- **Shredding.** Blocks that the file gained since the last sync are wiped at once. The others wait for the sync, since a crash could bring the file back. That commits the removal with the flags still set and the file's slots marked, wipes the blocks, and then commits again to free them. Recovery wipes the blocks of each slot that the latest commit marked.
- **Free maps.** Formatting visits no chunk, so an unused chunk's map is zeros, and so is a wiped one. A map with any block of zeros is checked against the chunk's records.
- **Lookups.** The first use of a directory after a mount searches the chunks that it reaches, once for all directories, however many chunks are in use. What's found stays in memory, at up to 4 bytes for each slot searched, and so do the directory's names, at about 110 bytes for each file.

## Speed
bench/peak_day.stet is a shop's peak day on a 16 TiB disk: 100,000 orders, 200 pictures and five power cuts. It takes about 1 s and 475 MiB, of which 410 MiB is the files' bytes on the simulated disk. package.counts is its profile, which makes it 3% faster. After a large change, take that again with `stet build bench/peak_day.stet -o tmp/day --profile --for-package -- tmp/day`.

These times are from bench/main.stet, after a crash with three dirty chunks. `check_all` takes about 6 s on the last volume.

| Disk | Files | Blocks read | Recovery |
|-|-:|-:|-:|
| 1 GiB | 10,000 | 12,396 | about 3 ms |
| 900 TiB | 10,000 | 12,396 | about 3 ms |
| 1 TiB | 1,000,000 | 12,396 | about 3 ms |

A repair holds every record in memory. It takes about 0.1 s and 100 MiB for 100,000 files, and 2 s and 750 MiB for a million, counting the simulated disk. The unused chunks of the largest volume add 0.3 s.

Shredding 600,000 small files and one of 150 MiB takes about 0.5 s. A sync that follows shreds of synced bytes makes one more write of the root block and two more flushes, however many there were.

## What's proved
The proofs about crashes assume a device that writes each 512-byte block whole or not at all, and honors a flush. src/disk.stet states that. A proof says nothing about a call that panics, and none of these says that a call succeeds.

Below, a *slot* is the block that holds one record, and a *far end* is the record on the other side of a crossing. A *commit* is the write of the root block that makes a sync or a repair count.

Two things that several of these rules rest on are only tested:
- A read or a write in a chunk reaches the very block that was asked for. The proofs only say which blocks are asked for.
- The commit before a wipe, and the commit of a repair, are safely on the disk before the next write. The proofs only put the steps in order.

**Dirty flags**
- Apart from a format's erase, nothing is written in a chunk until no crash could lose its flag. That covers both the flag and the root block's bit that makes it count.
- The flag stays that safe until a commit, wherever a call fails.
- A commit first flushes all that was written, and then clears every flag. The commit before a wipe, and the commit of a repair, keep the flags instead.
- Marking or writing one chunk never flags another, even by reviving an old flag.
- A mount that succeeds has found exactly the flagged chunks, counting every chunk of a damaged block of flags, which it first writes again with those flags set. That damaged flags don't fail the mount is only tested.
- Chunks don't overlap. That a read or a write stays inside its chunk is checked on every call.

**Recovery**
- A mount never fails with `damaged_chunk`. Once it has read the flags, only the device can make it fail.
- It checks every dirty chunk before it clears the flags, and repairs no other. In any other chunk it reads only single blocks that the dirty chunks' records point to. That its repairs are the right ones is only tested.
- A mount that succeeds reads at most the root block, and for each dirty chunk one block of flags, its records, its map and its far ends. There are at most two far ends for each record, and the disk's size plays no part. Time itself is only measured.
- A slot that reads back at all is its old record until its commit, and its new one from then on. That a sync writes the right records and commit numbers, and that a shred's mark leaves a slot's records alone, is only tested.
- A slot that's rolled back is its old record, whatever is committed later. That recovery rolls back every slot that it should is only tested.
- Once recovery has found a bad slot that's in use, the map that it works out holds back that slot and all of the chunk's free blocks. It holds nothing back in a chunk that it found sound, or whose bad slots it found unused. Finding those slots, and writing the map, are only tested.

**Repair**
- Working out a repair writes nothing, and reads no data block. A preview writes nothing but its sync, and nor does a repair that finds no damage.
- Between its sync and its commit, a repair writes nothing in a chunk but single slots whose new versions don't count yet. A slot whose old version is marked as bad can't be read until then, or once it's rolled back. That each slot is given the right old version is only tested, and so is what a repair saves.

**Shredding**
- A shred starts no sync beyond the one that any change may begin with. No call but a shred, a sync or a recovery wipes anything.
- A wipe writes zeros in the blocks that it's given and no others, and reads nothing. That it's given just the file's blocks and all of them, so that **the bytes are gone, is only tested.**
- No block is picked for a wipe while its chunk's free map has it in use. That the maps match the files, so that **other files' bytes are safe, is only tested.**
- The shred itself wipes no block that the map had in use at the last commit. A sync wipes only after it has committed the removal, and before it frees the blocks.

**Room**
- A growing file carries on in another chunk only if, at that moment, its own has no unused block, or has no free record while the file's own is full of runs. Blocks freed since the last sync count as unused. Finding the file's last part is only tested.
- A free map's counts are those of its bits. It never gives out a slot that it has as used, or a data block that's used or was at the last commit. That its bits go on matching the files, and reach the disk, is only tested.
- A map with a block of zeros is used only if it has the same bits as one rebuilt from the chunk's records. That's checked each time such a map is read. The rebuilt map is proved to mark every block of the records that it's given. That those are all of the chunk's records is only tested.

**The tuned parts**

| Part | Proved | Only tested |
|-|-|-|
| Packed records | A pointer, name, size or run reads back as it was set, and setting it leaves the other fields alone. A decoded record points only to slots that the disk has | That a valid record is never refused |
| Hash table | Adding, removing and growing lose no entry and make up none, and a search offers every entry with its key until one is accepted | That a directory's table has exactly its names, and the Map that takes over when they collide |
| Names and paths | A match by hash is confirmed by comparing the text. The cache of paths is empty whenever a directory is about to lose its name. The finder of names never searches a chunk again once it has succeeded there | That a path is noted for the right directory, what that search finds, and that one finder is kept until a repair or a mount |
| Cache of records | Each noted change is listed once, and keeps its old and new records when the cache forgets. A sync drops only those that were undone | That every edit is noted first |
| Cache of maps | Each chunk finds its own map, and loading one never loses another's changes | That every edit is noted first |
| Simulated disk | Packing and unpacking a block doesn't change it | That a read finds the block that was written there, that later writes leave it alone, and what a crash keeps |

## What's only tested
- Files and directories behave as a plain model does, a refused call changes nothing, and no space is lost. That includes caches that are made to forget all the time, and names and paths that collide.
- The package gives the same answers, and makes the same writes in the same order, as the plain version in tests/plain/, which is the untuned code. So each opens the other's disks. A repair isn't tuned, and has no plain version.
- After a crash at any write, even in recovery, the names, sizes and bytes are as promised above, and every crossing points both ways. The tests lose random sets of the unflushed blocks.
- With a rotted or wiped slot and a crash at any write, even in recovery, each path answers as it does with no crash, apart from the two exceptions and the limit above. The slot is left as it was, and if it's put back as it was synced, its file reads, however much has been written since. The report names only damaged chunks.
- With flags that are rotted, wiped or impossible, and a crash at any write, even in recovery, the volume mounts as it was synced and reports no damage.
- If one read, write or flush fails during a change, the call reports it and the volume stops until it's mounted again.
- Wiping any one record or block of a map in a clean chunk is either reported or harmless, and a forged one causes no panic or hang.
- Once a wiped chunk is used again, an old path gives what it did or reports damage. No damage to one block makes a volume look unformatted.
- After random slots, maps and chunks are rotted or wiped, with or without a crash, a repair leaves just the paths, bytes and free space that a model of its rules does, and reports them. The paths and bytes are the same if a wiped chunk was used again. It reads no file's bytes, and makes a forged volume pass `check_all`.
- However many of a file's names are lost, and even if their slots are used again, a repair keeps its bytes under each name that could read them, or is joined to one that could.
- A repair is refused for lack of records only if a model that tries every way can't fit its names either, and goes without /lost+found only if records are short.
- After a crash at any write of a repair, all of it is there, or else each path answers as after any other crash in those chunks. Repairing again leaves the same files.
- Once a shred is committed, none of the file's blocks keeps its bytes, even after a crash at any write of the sync or of recovery. Until then a crash leaves the file as it was synced. No other file's bytes change, and a remove wipes nothing.
- A call's time is in proportion to the chunks that it reaches. A repair's is only measured.
- Filling a volume reads a few blocks for each record, in one directory or many, and skipping chunks never changes where anything goes.
- Placement keeps crossings rare.

Checksums and two-way pointers are checked at run time, as records are read and followed.
