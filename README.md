# stripefs
stripefs is a Stet package that stores files on several simulated disks, so that any one disk can go
missing or return wrong bytes without costing a file. It suits a mix of tiny and large files: a
hotel's description takes just two sectors, and a photograph spreads over every disk. It also has
snapshots, to undo a bad update, and it can erase a file's bytes from the disks.

Read [the limits](#limits) before you trust it with data.

## Try it
In this folder, `stet run demo/main.stet` gives a tour in which one disk lies and another dies.

To use the package in a program of your own, run these commands:

```sh
stet new hotels tool empty
cd hotels
stet add PATH/TO/THIS/FOLDER local/stripefs
```

In package.stet, write `may use Random`, indented, below the new entry for `local/stripefs`. The
package needs that to mark your disks with a random id, so that it never takes others for them. Then
put this in src/main.stet, and run `stet run src/main.stet`. The comments show what it prints.

```stet
import local/stripefs { Disk, Pool }

fn main() {
  // A pool is a set of disks and the files on them. These five each have 2,048 sectors.
  var disks = List.filled(5, Disk.new(2048))
  var pool = Pool.format(edit disks)
  pool.write("alpenhof/text", "Quiet rooms by the lake.")

  // Lose a disk, read without it, and put in a new one.
  pool.disk(1).unplug()
  Console.print(pool.read("alpenhof/text").utf8_lossy())  // Quiet rooms by the lake.
  pool.replace_disk(1, Disk.new(2048))

  // Undo a bad update.
  pool.take_snapshot("before import")
  pool.write("alpenhof/text", "The wrong hotel's menu")
  pool.restore("before import", "alpenhof/text")
  pool.delete_snapshot("before import")

  // Everything is on the disks, so the pool can be closed and opened again.
  disks = pool.close()
  pool = Pool.open(edit disks)
  Console.print(pool.read("alpenhof/text").utf8_lossy())  // Quiet rooms by the lake.
  files = pool.space().files
  Console.print("{files.data} {files.parity} {files.padding}")  // 24 512 488
}
```

## How it works
- A file is cut into **records**, which have up to 128 KiB by default.
- Each record is written to free space as a **stripe**, which is just wide enough for it. Each row
  of a stripe has a **parity** sector, which is the XOR of the others, so any one of them can be
  worked out again. **Padding** rounds a stripe up to an even number of whole sectors.
- A **pointer** says where a stripe is, and has its record's checksum, a CRC-64. If the data doesn't
  match, each disk's part is worked out from parity in turn until it does, which names the liar.
- The **catalog** lists every file's name and pointers. All of it is kept in memory. On the disks
  it's a **journal** of changes, in stripes of its own, which is **compacted** when it grows long.
- Each disk has a **label** that points to the journal. A change writes its data and its journal
  entry to free space, and takes effect when it updates the labels, before its call returns.
- A **snapshot** is a named view of all the files, which never changes and copies none of their
  bytes. The current files are called the **live** ones.
- A disk is **offline** if it's unplugged or has failed a write. It's **stale** if it has missed
  writes, because it was offline or blank. It can't stand in for another disk until it's rebuilt.

## Calls
| On a `Pool` | What it does |
|-|-|
| `format(edit disks, record_size)` | Makes an empty pool on 3 to 255 disks. |
| `close()`, `open(edit disks)` | Gives the disks back, or opens them again in the same order. An unplugged or a blank disk can stand for a lost one. |
| `write(name, bytes)` | Creates or replaces a file. |
| `write_at(name, offset, bytes)`, `append(name, bytes)`, `truncate(name, size)` | Changes part of a file. |
| `rename(from, to)`, `remove(name)` | Renames or removes a file. A removed file's bytes stay on the disks until another write lands on them. |
| `erase(name)` | Removes a file, and writes zeros over the whole of each stripe that it's stored in, even on a stale disk. It works on a full pool, and on a file that's empty or beyond repair. |
| `read(name)`, `read_at(name, offset, edit buffer)` | Reads a file or part of one, and repairs the damage that it meets. |
| `names(prefix)`, `size_of(name)` | Lists the files, or gives one's size. |
| `space()` | Says where every byte is: data, parity, padding, catalog and free space. Its `snapshots` are the stripes that only snapshots use. |
| `take_snapshot(snapshot)`, `snapshots()` | Takes a snapshot under a new name, or lists them, oldest first. |
| `names_in(snapshot, prefix)`, `size_in(snapshot, name)`, `read_in(snapshot, name)`, `read_at_in(snapshot, name, offset, edit buffer)` | Like `names`, `size_of`, `read` and `read_at`, in a snapshot. |
| `restore(snapshot, name)` | Makes one live file what it is in a snapshot. |
| `restore_prefix(snapshot, prefix)` | Makes the live files under a prefix exactly the snapshot's, as one change, and so removes those that it lacks. The prefix `""` rolls back the whole pool. |
| `delete_snapshot(snapshot)`, `freed_by_deleting(snapshot)` | Deletes a snapshot, or says how many bytes of stripes that would free. |
| `replace_disk(at, disk)` | Puts in a new disk, and rebuilds it. An old disk that's online is read until the new one is filled, so it covers for damage on the others, which is repaired too. |
| `rebuild()` | Brings stale disks up to date. |
| `scrub()` | Checks and repairs every stripe in use, including its parity. |
| `health(at)` | Says whether a disk is stale, and how often it has failed a read or returned wrong bytes. |
| `disk(at)` | Gives the disk itself, to look at or to damage. |

A `Disk` is memory, made by `Disk.new(sectors, sector_size)` or `Disk.from_image(bytes)`. Its
`image()` is all that it holds. It counts `sectors_read` and `sectors_written`, and goes wrong when
you call `unplug()`, `unplug_after(sectors)`, `make_unreadable(sector)` or `corrupt(byte_offset)`.

core/errors.stet explains each failure. A file that can't be recovered gives `offline` while any
disk is, and otherwise `damaged`. If a snapshot's file is lost, that's `damaged_in_snapshots`, which
lists any live ones too. `format` and `open` only take the disks out of your list if they succeed,
so after a failure you can put things right and try again.

## Limits

### When more than one disk fails
- **Replace any dead disks before you close the pool.** The catalog has one parity, like a file. So
  after losing two disks, the only whole catalog may be the one in memory, and closing can cost
  every file and snapshot.
- **An offline disk is gone once you replace it,** even if the call then fails for another that's
  offline. So first plug in any that were only unplugged.
- **A stale disk counts as a lost one until you rebuild it,** so losing another can cost the whole
  catalog. A power failure can leave a disk stale, if it stopped before the others.
- If disks fail during a change and leave two or more offline, it fails with `interrupted`. Files
  can still be read, but changes, scrubs, rebuilds and replacing a working disk are refused.
  - If no disk is dead, as after a power failure, plug them back in, and close and open the pool.
  - Otherwise replace the dead ones. Each but the last goes in, and fails with `offline` for a disk
    that's still away. Once all are online, the pool takes changes again, even if that call names
    lost files. The interrupted change is then whole or absent, and stays that way.
- If another disk goes offline while a working one is replaced, a file that also has damage
  elsewhere may need that disk plugged back in.

### Saving and swapping disks
- **To keep a pool, save every disk's `image()`, all or none.** A mix of old and new images may not
  open. If just one is old, `open` mends it or marks it as stale. If one is newer than the rest, the
  mix can open with damaged files, and opening it spoils the older images.
- **Put in a disk with `replace_disk`, and don't assign one,** as in `pool.disk(3) = other`. An
  assigned disk counts as offline if it has another sector size or too few sectors. One that fits
  counts as returning wrong bytes, so `rebuild` skips it, and only a scrub mends it.
- Pools that were saved before this package had snapshots open as they are. Once a pool has had a
  snapshot, that older code may refuse it with `damaged_catalog`.

### Erasing
- **A file that's in a snapshot can't be erased until that snapshot is deleted.** `erase` fails with
  `shared_with`, which lists the snapshots' files and the other live files that use its stripes.
  Live files only share a stripe after a restore. To erase one of those, remove the others first,
  which leaves any stripes of their own unwiped.
- Every disk has to be online, even one with no part of the file.
- If it fails with `not_wiped(at)`, the file is removed, but that disk may still hold some of it,
  and no rebuild or scrub wipes it. So destroy that disk. **That can cost other files if another
  disk is stale, so rebuild first,** with the named disk plugged back in.
- If it fails with `interrupted`, the file is either as it was or removed. Zeros may be missing, and
  a file that's gone can't be erased again.
- Erasing doesn't cover the file's name and checksums in the catalog, disks that have left the pool,
  images that you saved, or bytes that an interrupted write left in free space.
- Nor does it cover stripes that the file had stopped using, as when it was written again or cut
  short. A snapshot that has such an earlier version keeps it, and deleting that doesn't wipe it.

### The checksum
- **If someone could tamper with the disks, sign your files.** A CRC-64 notices any damage within
  eight consecutive bytes of a record, and misses about one in 2^64 of other random damage. But XOR
  nine bytes with `85 1e 0e af 2b af d8 92 01`, which is its polynomial, and the file reads back
  wrong with no error. A scrub then blames the parity's disk, and rewrites the parity to agree.
- A guess at which disk lied is judged by the same CRC, and eight chosen bytes can fool it. So can
  about one in 2^17 of random damage, if a disk's part of one record is a multiple of 32,767
  sectors, which takes records of about 32 MiB or more. No guess is needed if the only fault is one
  disk that's missing or stale.
- Pages that end in their own CRC-64, of the kind that xz uses, all have the same checksum. So an
  old one can pass for a new one, if a disk silently drops a write or two disks are stale at once.

### Space, memory and time
- **Snapshots of a growing file can fill the pool through the catalog,** while `Space.snapshots` and
  every `freed_by_deleting` are zero. A change to a file that's the same as in the newest snapshot
  copies its name and all of its pointers, which takes time, and counts only in `Space.catalog`.
- **The list of lost files can take gigabytes,** since it has an entry for each snapshot that has
  one.
- A read checks each record that it touches in full, however little it asks for.
- `write_at` slows down as one file is cut into more pieces, so the total time grows with the square
  of their number. 50,000 scattered writes into one file took 0.7 s, and 200,000 took 10 s.
- Finding one file in a snapshot takes a lookup for each later snapshot. Listing a snapshot,
  restoring a prefix or deleting it goes through the later ones once at most, for all the files.
- `open` repeats the deletions of snapshots until the journal is next compacted, in one pass for
  them all. If the power failed among the labels of a change, it also checks that change's stripes.
  If it failed among those of a scrub, a rebuild, a replacement or an `open`, it takes as long as a
  scrub.
- An `erase` that fails with `shared_with` looks through all the files.

## What's proved
The compiler proves these for any number of disks and any sizes, as long as each disk has the pool's
sector size and enough sectors. The proofs are about an open pool, and stop at `close` or a power
failure. A file is *whole* if every disk that's online has its part of it right. So when a disk
comes back, the files that it missed aren't whole until it's rebuilt.

- **A whole file reads correctly with any one disk missing,** whether it's live or in a snapshot.
  The read writes nothing, and doesn't rest on the checksum.
- **Changes leave files whole.** A `write` that succeeds gives a whole file. `write_at`, `append`,
  `truncate` and `rename` leave a whole file whole, with the bytes that it should have. Those calls
  and `remove` keep every other whole file as it was, and keep them all if they fail. A change only
  succeeds if at most one disk is offline when it ends.
- **A snapshot has just the files that were live when it was taken.** No later change alters them or
  harms their stripes, until it's deleted. A restore makes the files that were asked for the
  snapshot's and leaves the others as they were, or keeps them all if it fails.
- **One stripe can be read whatever is wrong with one disk.** If that disk is offline, reports its
  bad sectors or is the only stale one, the bytes are exactly those that were written. If it lies,
  they have the pointer's checksum.
- **No two sectors of a parity row share a disk.** A stripe has the fewest sectors that hold its
  record and parity, plus at most one of padding. Writing it changes no byte outside of it.
- **A repair writes only what's right.** It's made only from a stripe whose data matches its
  checksum, which is checked on every call, and whose parity matches its data. A disk that has its
  part right isn't written, and any other that's online is sent just that part. A disk that's being
  replaced has its part sent to the new one instead.
- **A change never reads a disk, or writes to a stripe that's in use.** A file's old stripes are
  freed only after the labels are written. A change that's refused as full writes no stripe of a
  file and no entry in the journal, though it may first have compacted the journal.
- **Erasing zeros every stripe that the file is stored in, and harms no other file or snapshot.**
  After `not_wiped`, the zeros are on every disk but the one that it names. It's never refused as
  full. If it's refused for an offline disk or with `shared_with`, no file or image changes.
- **The space report is exact.** Its fields add up to the total. Each stripe that a file or a
  snapshot points to is counted once, with its parity and padding, and no call leaks space. The
  files' data is the sum of their sizes, less a count of the bytes that they share.
- **A scrub, a rebuild or a replacement visits only stripes that are in use.** They and the reads
  call a file damaged only if every disk is online.
- **A working disk stays in its place, and isn't written, while its replacement is filled.** After a
  success, each file that had a part on it has been repaired, and that part has been sent to the new
  disk. Unless the catalog was lost, the call ends with a new disk that's online, or with the old
  one unwritten and as stale as it was.
- **A failed `open` or `format` leaves you as many disks as you gave,** each with the size of the
  one that was in its place.
- **An assigned disk that doesn't fit is unplugged** before any call reads a stripe or makes a
  change.

## What's only tested
Everything else is only tested, including these:
- No call panics, even on a forged label or catalog, and a change succeeds when it should. In
  particular, a full pool can always be emptied, and scattered free space can be used.
- `open` finds the same files and snapshots, and doesn't give up on a pool whose disks are just
  away. If it fails, the disks still hold the files.
- A file of many stripes survives a disk that's stale, losing sectors or lying, and the liar is
  named. Files stay whole through a repair, a scrub, a rebuild or a replacement. Random runs compare
  a pool with a plain model while one disk at a time goes wrong.
- A disk is stale when it should be, and has all of its parts after a rebuild. A shared stripe is
  visited once, and a lost file is named for every snapshot that has it.
- Replacing a working disk keeps every file that could be read just before, even if the new disk
  fails. After a success, each file that had a part on the old disk survives the loss of any one
  disk.
- A power failure leaves a change whole or absent, and costs no file in a repair, a scrub, a
  rebuild, a replacement or an `open`. A `format` that succeeds in spite of one gives a pool that
  opens. The tests cut the power after every sector, on small pools of three disks, and for some
  calls of four or five. Random runs cut it many times in a row.
- Disks that die during a call, and are then replaced, cost just the files that they would have
  between calls.
- A failed `erase` names the right disks and files, and erasing frees what `remove` would.
- The lists and sizes of files and snapshots are right, as are `available`, `freed_by_deleting` and
  the count of shared bytes.
- A snapshot holds only the files that differ from the next. Thousands of them don't multiply the
  time of listing, restoring, deleting or opening, or slow the updates to a file that already
  differs.
- Each call treats a disk that doesn't fit as it does one that's missing.

## Working on the package
`stet test` runs the tests. Before you commit, run `stet prove --thorough` and then
`stet test --thorough --scripts`, which take a few minutes. NOTES.md has the rules that must always
hold, and the finer points of each call.

| Where | What it holds |
|-|-|
| stripefs.stet | The public calls, each with its claims. |
| pool/ | The work behind them, such as opening, changing, walking and replacing. |
| core/ | The pieces that a pool is made of, each with its own tests beside it. core/layout.stet has a picture of some stripes, core/terms/ defines the words that claims use, and core/proofs/ has the lemmas. |
| tests/ | The tests of the public calls, by subject, with what they share in tests/helpers/. Those that need a pool's private fields are in stripefs.tests. |
| test/ | Scripts that try pools of 100,000 files, and one that runs the timings. They only run with `--scripts`. |
| timing/ | A program that fails if snapshots make a call too slow. test/timing.sh builds it with optimizations and runs it. |
| bench/, demo/ | The benchmark and the tour. |
| proofs/ | Proofs that took a long search, which `stet prove` saves. Commit them. |

## Speed
The benchmark stores a million descriptions of 300 bytes and 500 photographs of 4 MB on five disks.
Build it with `stet build bench/main.stet -o tmp/bench`, and run `tmp/bench 1000000 500`, which
needs 4 GB. On one core, it measured:

| | Descriptions | Photographs |
|-|-|-|
| Write | 3.7 µs each | 1.1 GB/s on new disks, and then 2.4 GB/s |
| Read | 0.7 µs each | 2.7 GB/s, and no less with a disk missing |

Rebuilding a disk of that pool took 0.7 s, and opening it 0.2 s. Erasing a file of 2 GB took 0.2 s.
Taking a snapshot doesn't depend on the number of files. With a million descriptions and 1,095
snapshots, listing the oldest took 0.3 s. Deleting one in which every file differs took 1.4 s, and
opening then 1.8 s, against 1.5 s before.
