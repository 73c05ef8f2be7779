# chunkfs
chunkfs is a file system for Stet programs, with directories, files, hard links and renames. It's for a program that can't wait for a whole disk to be checked after a crash.

It divides the disk into *chunks*, and marks a chunk as *dirty* before it changes anything there. After a crash it checks only the dirty chunks, so recovery takes a few milliseconds whether the disk holds a gigabyte or 900 terabytes. It runs on anything that provides the `Device` port, and comes with a simulated disk whose power you can cut.

## Keep files through a crash
Add the package with `stet add PATH_TO_THIS_FOLDER shop/chunkfs`. Each example on this page is a whole program, and is followed by what it prints.

```stet
import shop/chunkfs { Volume }
import shop/chunkfs/device { Device, SimulatedDisk, block_size }

fn main() {
  var disk = SimulatedDisk((1 << 40) / block_size)  // Only what's written of this TiB takes memory.
  with Device = edit disk {
    var volume = Volume.format()
    volume.create("/sales")
    volume.append("/sales", "one sled")
    volume.sync()
    volume.append("/sales", ", never synced")
  }

  disk.crash(seed: 1)
  with Device = edit disk {
    var volume = Volume.mount()
    Console.print("checked chunks {volume.recovery.dirty_chunks}")
    Console.print(volume.read("/sales").utf8_lossy())
  }
}
```
```text
checked chunks [0]
one sled
```

A change is safe once `sync` has returned. A crash takes the volume back to its last sync, except that bytes which were overwritten in place may be old or new. Dropping a `Volume` doesn't sync it. The volume does sync by itself between calls, once 16 chunks have changes (`sync_after_chunks`), and when a growing file could use space that was freed since the last sync.

| Call | What it does |
|-|-|
| `Volume.format(shape)` | Erases the disk and makes a volume. By default a chunk holds 64 MiB, in up to about 2,000 files |
| `Volume.mount()` | Opens the volume, and recovers it if it needs that. `volume.recovery` says what was done, and can be printed |
| `create`, `make_directory`, `link`, `rename`, `remove` | Change names |
| `read`, `write`, `append`, `resize` | Read and change a file's bytes |
| `list`, `info`, `chunks_of` | Give a directory's names, a file's size, and the chunks that either is in |
| `sync()` | Makes everything so far safe, and every chunk clean |
| `shred(path)` | Removes a file, and overwrites its bytes by the next sync |
| `check_all()` | Checks the whole volume, which a crash never calls for |
| `repair(suspects)`, `preview_repair(suspects)` | Mend a damaged volume, or only say what that would do |

A call that fails gives a `Problem`, such as `not_found` or `no_space`. If damage or a failing device cuts a change or a sync short, the volume stops, and every call fails with `needs_mount` until you mount it again. NOTES.md has the finer rules.

To try your own program against crashes, call `cut_power_after` on a `SimulatedDisk`, which also counts its reads and writes. demo/ cuts the power in the middle of a sync: `stet build demo/main.stet -o tmp/demo && tmp/demo`.

## How the disk is laid out
The rest of this page uses the words that are explained here.

    disk:   root block | dirty flags | chunk 0 | chunk 1 | …
    chunk:  slots | data blocks | free map
    file:   name <-> … <-> name <-> first part <-> next part <-> …

- A *block* is 512 bytes. The *root block* describes the volume, and says which blocks of dirty flags have a flag set.
- A *record* is one *name* of a file or a directory, or one *part* of it. A file's part lists data blocks in its own chunk, and a directory has a part in each chunk that has any of its names. It's said to *reach* those chunks.
- A *slot* is a block that holds one record. A chunk's *free map* says which of its slots and data blocks are in use.
- A file's records form a chain, in which neighbors point to each other. Two neighbors in different chunks make a *crossing*, and the record on the other side is its *far end*. Nothing else in a chunk depends on another chunk.
- A *commit* is the one write of the root block that makes a sync or a repair count. Until then, each slot that has changed keeps its old record beside the new one.

After a crash, recovery puts the old records back in each dirty chunk, checks each record against its neighbors, and rebuilds the free map. To keep crossings rare, a new file goes with its directory, and a growing file stays in its chunk while that has room.

## Shred a file
`remove`, `resize` and `rename` leave a file's old bytes in the free blocks. `shred` removes a file and also *wipes* its data blocks, which means that it overwrites them with zeros.

```stet
import shop/chunkfs { Shape, Volume }
import shop/chunkfs/device { Device, SimulatedDisk, block_size }

fn disk_holds(text: Str) -> Bool {
  var bytes = List.filled(Device.block_count() * block_size, u8(0))
  Device.read(0, edit bytes)
  bytes.contains(text)
}

fn main() {
  shape = Shape { records: 16, data_blocks: 100 }
  with Device = SimulatedDisk(shape.disk_blocks(4)) {
    var volume = Volume.format(shape)
    volume.create("/card")
    volume.append("/card", "4111 1111")
    volume.sync()
    Console.print("on the disk before: {disk_holds("4111 1111")}")

    volume.shred("/card")
    volume.sync()
    Console.print("on the disk after: {disk_holds("4111 1111")}")
  }
}
```
```text
on the disk before: true
on the disk after: false
```

The blocks are wiped by the time the next sync returns, whether you called it or the volume did, unless a new file has been given them since. If the power fails before then, the next mount finds the file either gone and wiped, or as it was last synced. In that case, shred it again.

A shred syncs no more often than `remove` does, and reads no file's bytes. It refuses a file that has another name with `has_other_name`, and any directory with `is_a_directory`. Read its limits below before you rely on it.

## Repair damage
*Damage* is harm that no crash could cause. A block is *rotted* if some of its bits have changed, and *zeroed* if it has become all zeros. A call that needs a damaged record fails with `damaged_chunk`, and `check_all` goes on reporting that chunk until you run a repair.

```stet
import shop/chunkfs { Shape, Volume }
import shop/chunkfs/device { Device, SimulatedDisk, block_size }

fn main() {
  shape = Shape { records: 16, data_blocks: 100 }
  with Device = SimulatedDisk(shape.disk_blocks(4)) {
    var volume = Volume.format(shape)
    volume.create("/big")
    volume.resize("/big", 250 * block_size)  // It has a part in each of chunks 0, 1 and 2.
    volume.sync()

    // This ruins the part in chunk 1, which comes after the root block, the flags and chunk 0.
    Device.write(2 + shape.chunk_blocks(), [u8(1); block_size])

    volume = Volume.mount()
    _ = volume.read("/big") catch problem { Console.print("can't read it: {problem}") }
    Console.print("{volume.repair()}")
  }
}
```
```text
can't read it: chunk 1 is damaged
Repair { damaged_chunks: [1], cut: [/big to 51200 bytes], found: ["/lost+found/2.0"] }
```

The report's three lists are sorted. Here they say that chunk 1 was damaged, that /big now ends where its lost part began, and that the bytes after that part are in /lost+found/2.0. That entry is named for the chunk and slot where it begins.

`repair` syncs, and then mends the chunks that are in use, any that you name, and any that their records point into. It clears bad slots and maps, and frees all space that no record holds. The volume can be used at once, and a crash leaves all of the repair or none. `preview_repair` gives the same report or refusal, and writes nothing after its sync.

A chunk that looks unused isn't checked unless you name it. So pass `volume.recovery.damaged_chunks` after a crash, and if `check_all` still reports a chunk, repair again and name that one.

A record is *lost* if its slot can't be read, or is zeroed though a record points to it, or if other records contradict it.

| What was lost | What a repair does |
|-|-|
| A name | Its file or directory keeps its other names. With none left, it goes in /lost+found |
| A part of a directory | The directory keeps every readable name. If no record shows whose part it was, its names go in /lost+found as one directory |
| A part of a file | The file is cut there, and each later unbroken stretch becomes a file in /lost+found |
| The record that a name leads to | The name becomes an empty file, unless something shows that it was a directory |

If there are too few free records for /lost+found, each entry goes in any directory that has room for it, as in /orders/3.0. That directory may be one that was found itself. So go through `found`, and move each entry to where it belongs.

### A crash on a damaged volume
Damage in a chunk or in the dirty flags never fails a mount. Recovery undoes the unsynced changes as usual, but it mends no bad record and throws nothing away because of one. `volume.recovery.damaged_chunks` lists the damage that it met, though it only looks in the dirty chunks and at their far ends. If it needs a block of flags that's damaged, it takes all of the chunks that the block covers as dirty, which is up to 4,032.

A call that would work with the same damage and no crash also works after a crash, on what was synced. There are two exceptions, and a repair ends both:
- **A slot that can't be read may count as in use.** It does if its chunk's free map says so or is bad itself, or if a record that recovery checks points to it. Such a slot could be anyone's name, so each directory that reaches its chunk fails as damaged.
- **Space that recovery can't be sure is free is held back.** A bad record could list any block of its chunk, so new files and growth go elsewhere.

## Limits
**Damage**
- **Damage to a file's bytes isn't noticed.** They have no checksums, so a read returns the wrong bytes and `check_all` passes. Keep a checksum of your own for a file that matters.
- **A damaged root block fails the mount** with `damaged_flags`, so no file can be read and no repair can be run. There's no copy of that block, so keep a backup elsewhere.
- **A file may be dropped with no warning if all of its records are zeroed in a dirty chunk,** since it looks like one that was never synced. A chunk whose flag is in a damaged block counts as dirty here too. Sync often, or lower `sync_after_chunks`, and after a crash compare the files that matter with a list that's kept elsewhere.
- **A slot that you mend by hand may show a change that was never synced,** since recovery can't undo a slot that it can't read. Run a repair instead.

**Repairs**
- **The report doesn't list the files that are gone altogether.** If a file's names and parts are all lost, only its chunk is reported. Compare the volume with a list or a backup.
- **A repair may give an old name to a new file.** This can happen if a zeroed chunk is used again, and a new file there then loses a name. An old name that leads to the same slot then shows the new file's bytes, and a write or a shred through it reaches them. The same goes for a directory's parts. So repair a zeroed chunk before you write more, or check the paths that led into it against a backup.
- **A repair may empty a name that was cut off from its file.** It takes two lost names, one of them dropped by recovery, and only affects names that are outside the chunk where the file begins and already couldn't be read. The report has them as cut, and the bytes stay under the file's other names or are found. NOTES.md has the exact rule.
- **A repair needs free records for its new names,** though no free blocks. Each entry takes one, and one more in a chunk that its directory doesn't reach yet. Each empty file that it makes takes one too. The slots of lost records count as free, so a lost name always makes room for its own entry. If the records fit nowhere, the repair fails with `no_space` and changes nothing. Remove some files or links that still work, and try again.
- **A full volume can be left with no way out.** A repair may be refused, as when a file loses a part and its later bytes need a name, while the damage stops you from removing enough. If the root reaches a chunk whose bad slot is in use, every path fails. Only a format ends that, so keep some records free.

**Shreds**
- **A shred only covers the blocks that the file has at the time.** Its name may stay on the disk, and so may blocks that it let go of earlier. So shred a file before you cut it short or rename another over it. A crash that undoes an append, or a file that was never synced, also lets go of those blocks.
- **Shredding a file that a repair cut leaves its lost blocks, and what went to /lost+found.** You can shred those entries too, but nothing wipes the blocks of a lost part.
- **A shred that isn't synced yet is undone if a later change meets damage and stops the volume.** The file is back after the next mount, so sync right after a shred that matters.
- **A shred goes by the file's own records.** If the power fails in the middle of a wipe, and one of those records is then damaged, its blocks may keep their bytes. The same goes for a chunk in which two records list one block. The mount reports such a chunk, unless the slot was zeroed.
- **A shred doesn't check that no other file lists its blocks.** If a wrong record or map has made two files share a block, it's wiped for both. `check_all` finds that, so repair a chunk that it reports before you shred there.

**Space and time**
- **A volume can run out of records while it has free blocks.** A file takes two records, and one more for each further name or part. For example, 5,000 files that grow side by side on four chunks meet `no_space` with a sixth of the blocks free. `check_all` counts both. You can remove files or links, `resize` a file to its full size before you fill it, or format with more `records` in the `Shape`.
- **A write that's too large may visit every chunk before it's refused,** since the volume keeps no count of its free blocks. If a large disk is nearly full, take `free_blocks` from `check_all` at a quiet time, keep your own count from there, and don't try a write that won't fit.
- **On a nearly full volume, one call after each mount may visit every chunk,** since the list of chunks that are short of room is only kept in memory.
- **The first use of a directory after a mount searches the chunks that it reaches.** Each chunk is searched once for all directories. What's found stays in memory, at up to 4 bytes for each slot searched and about 110 bytes for each file.
- **A repair holds every record in memory,** which takes about 750 MiB for a million files, counting the simulated disk.

## What's proved
The compiler proves these rules for every input, and `stet prove --list-claims` lists them exactly. A proof says nothing about a call that panics, and none says that a call succeeds. Those about crashes assume a device that writes each block whole or not at all, and honors a flush.

- **A chunk is flagged before it changes.** Apart from a format's erase, nothing is written in a chunk until no crash could lose its flag, and the flag stays until a commit. Writing in one chunk never flags another.
- **A mount finds just the flagged chunks,** counting all those of a damaged block of flags. It checks each one before it clears the flags, and writes in no other chunk. That it writes the right things is only tested.
- **What a mount reads doesn't depend on the disk's size.** One that succeeds reads at most the root block and, for each dirty chunk, one block of flags, its slots, its map and its far ends. Time itself is only measured.
- **Damage in a chunk never fails a mount.** That damaged flags don't either is only tested.
- **A slot changes at its commit.** If it can be read at all, it gives its old record until then and its new one afterward, unless recovery has put the old one back for good. That a sync writes the right records, that a shred's mark on a slot leaves them alone, and that recovery puts back every slot that it should, are only tested.
- **Recovery holds back a bad slot in use, and all of its chunk's free blocks.** It holds nothing back in a chunk that it found sound. That's proved of the map that it works out. Finding those slots, and writing the map, are only tested.
- **A growing file stays in its chunk while that has room.** It only leaves if the chunk has no unused block, or has no free slot while the file's last part can list no more blocks. Finding that part is only tested.
- **A free map never gives out what it has as used,** or a data block that was used at the last commit. That the map goes on matching the files, and reaches the disk, is only tested.
- **A preview writes nothing but its sync,** and nor does a repair that finds no damage. Working out a repair reads no file's bytes. Until its commit, a repair writes nothing in a chunk but slots whose new records don't count yet. That it keeps the right old records, and what it saves, are only tested.
- **A wipe writes zeros in just the blocks that it's given,** and no block is picked for one while its free map has it in use. Only a shred, a sync or a recovery wipes, and a sync does so after it has committed the removal. **That the file's bytes are all gone, and that other files' bytes are safe, is only tested.**

Several of those rest on two things that are only tested. One is that a read or a write reaches the very block of a chunk that was asked for, though each call does check that it stays inside the chunk. The other is that the commit before a wipe, and the commit of a repair, are safely on the disk before the next write.

The code that was tuned for speed has some claims of its own, about the packed records, the hash table, the caches and the simulated disk's packing of blocks. Each covers one piece by itself. That the pieces are used rightly, and that the simulated disk reads back what was written and loses only what a crash may, is only tested.

## What's only tested
- **Everyday calls** behave as a simple model does, a refused call changes nothing, and no space is lost. They also give the same answers and make the same writes as the untuned version in tests/plain/.
- **After a crash at any write,** even one in recovery, the names, sizes and bytes are as this page promises, and every crossing points both ways. A shred or a repair is all there or not at all.
- **If a read, a write or a flush fails during a change,** the call reports it and the volume stops.
- **With a rotted or zeroed slot and a crash,** each path answers as it does with no crash, apart from the exceptions and limits above. With damaged flags, the volume mounts as it was synced.
- **Zeroing any one record or block of a map in a clean chunk** is either reported or harmless. One that's wrong with a good checksum causes no panic or hang.
- **After random damage, a repair** leaves and reports just the paths, bytes and free space that a model of its rules does. It's only refused for lack of records if no way of fitting its names exists.
- **A call's time** is in proportion to the chunks that it reaches, though a repair's is only measured. Filling a volume reads a few blocks for each record, and crossings are rare.

Checksums, two-way pointers and any free map with a block of zeros are checked as the program runs, whenever they're used.

## Speed
These times are from bench/main.stet, after a crash with three dirty chunks. On the last volume, `check_all` takes about 6 s.

| Disk | Files | Blocks read | Recovery |
|-|-:|-:|-:|
| 1 GiB | 10,000 | 12,396 | about 3 ms |
| 900 TiB | 10,000 | 12,396 | about 3 ms |
| 1 TiB | 1,000,000 | 12,396 | about 3 ms |

bench/peak_day.stet is a shop's peak day on a 16 TiB disk, with 100,000 orders, 200 pictures and five power cuts. It takes about 1 s and 475 MiB, of which 410 MiB is the files' bytes. Both benchmarks build as the demo does.

A repair takes about 0.1 s for 100,000 files and 2 s for a million, and the unused chunks of the largest volume add 0.3 s. Shredding 600,000 small files and one of 150 MiB takes about 0.5 s. A sync after shreds of synced bytes makes one more commit, however many there were.

## Working on the package
A change has to pass `stet prove --thorough` and `stet test --thorough --scripts`.

| Where | What's there |
|-|-|
| chunkfs.stet, device.stet | All that a user can import |
| src/ | The rest of the code, with each module's own tests beside it. A repair is worked out in src/repair/ |
| tests/ | Tests of the whole package, which `stet test` runs in its sandbox |
| tests/kit/ | What those tests share: the disk's format spelled out by hand, ways to damage it, sample volumes and the models |
| tests/plain/ | The untuned version. Like the models and the spec functions, it has to stay apart from the code that it checks |
| test/ | Scripts, which only run with `--scripts`. They build real programs, to try the largest sizes, the installed package and this page's examples |
| package.counts | The peak day's profile, which makes it about 3% faster. After a large change, take it again with `stet build bench/peak_day.stet -o tmp/day --profile --for-package -- tmp/day` |

The code and the tests call a file's first part its *head*, and they say "wiped" of a zeroed block as well as a shredded one.
